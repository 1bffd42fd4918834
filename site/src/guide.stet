// How to read the page, and its keys.
import widgets/shortcuts
import ./keys

pub view Guide() {
  <section class="guide">
    <h2>"Finding your way"</h2>
    <p>
      <b>"A whole step up is the next star to the right, and a half step up is the one below."</b>
      " The stars with gold rims are the piano’s white keys, and C4 is middle C. Sharps lie above them and flats below."
    </p>
    <p>
      <b>"With Hold on,"</b>
      " press stars to build a chord. Press one again to drop it, or drag it to carry the whole shape."
    </p>
    <p>
      <b>"The slider’s dots are each tuning’s closest fifth."</b>
      " One that’s on the blue band’s edge, or beyond it, would scramble the tiles, so that tuning is refused."
    </p>
    <p>
      <b>"A pure interval"</b>
      " has frequencies in a simple ratio, such as 3:2, and doesn’t flutter. A cent (¢) is a hundredth of a piano’s half step."
    </p>
    <p>
      <b>"Your computer’s keys play too,"</b>
      " in the same shapes. W is middle C, and W, R and G make a major chord."
      " They go by their places on a US keyboard, whatever is printed on yours."
      " For any other star, Tab to the keyboard, move the ring with the arrows, and press Enter."
    </p>
    <shortcuts.Sheet commands={keys.commands} class="keys"/>
  </section>
}
