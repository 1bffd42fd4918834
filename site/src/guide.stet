// How to read the page, and its keys.
import widgets/shortcuts
import ./keys
import ./progression { most_chords }

pub view Guide() {
  <section class="guide">
    <h2>"Finding your way"</h2>
    <p>
      <b>"A whole step up is the next star to the right, and a half step up is the one below."</b>
      " The stars with gold rims are the piano’s white keys, and C4 is middle C. Sharps lie above them and flats below."
    </p>
    <p>
      <b>"With Hold on,"</b>
      " press stars to build a chord. Press one again to drop it, or drag it to carry the whole shape."
    </p>
    <p>
      <b>"Twins are stars with the very same pitch,"</b>
      " and where the names run out, the arrows carry the whole chord or progression on to twins, if this tuning has some that keep its shape."
    </p>
    <p>
      <b>"Keep adds what’s sounding to a progression"</b>
      " of up to {most_chords} chords. Press a kept chord to hear it and choose it, and then replace it with what’s sounding, shift it earlier or later, or remove it."
      " The arrows under the strip move the whole progression, and Undo takes back one change at a time."
    </p>
    <p>
      <b>"Play loops the progression,"</b>
      " for 1, 2 or 4 seconds a chord. Meanwhile you can change the tuning, move it or play over it, and Hold catches all that’s sounding. Stop it to edit it."
    </p>
    <p>
      <b>"Your progression is saved in this browser."</b>
      " Copy link shares it, with its pace and the tuning. One that’s shared with you takes the place of yours only if you press Make it mine, which asks before it replaces your chords."
    </p>
    <p>
      <b>"The slider’s dots are each tuning’s closest fifth."</b>
      " One that’s on the blue band’s edge, or beyond it, would scramble the tiles, so that tuning is refused."
    </p>
    <p>
      <b>"A pure interval"</b>
      " has frequencies in a simple ratio, such as 3:2, and doesn’t flutter. A cent (¢) is a hundredth of a piano’s half step."
    </p>
    <p>
      <b>"Your computer’s keys play too,"</b>
      " in the same shapes. W is middle C, and W, R and G make a major chord."
      " They go by their places on a US keyboard, whatever is printed on yours."
      " For any other star, Tab to the keyboard, move the ring with the arrows, and press Enter."
    </p>
    <shortcuts.Sheet commands={keys.commands} class="keys"/>
  </section>
}
