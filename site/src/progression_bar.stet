// The strip of kept chords, and its controls.
import icons { Icon }
import ./chord { Chord }
import ./instrument
import ./keeper
import ./names
import ./progression { most_chords }
import ./stop { Stop }
import ./strip { Edit }

pub view ProgressionBar() {
  <section id="progression" aria-label="Progression">
    <div class="deck">
      <EditButton change={:keep(instrument.sounding)}><Icon name={icons.plus}/>"Keep"</EditButton>
      <Chords/>
    </div>
    <Notices/>
  </section>
}

view Chords() {
  <div id="strip">
    if keeper.progression.chords.is_empty() {
      <p>"Play a chord, and press Keep to begin a progression."</p>
    } else {
      <ol aria-label="Kept chords">
        for place, chord in keeper.progression.chords key place {
          <li><KeptChord place={place} chord={chord}/></li>
        }
      </ol>
    }
  </div>
}

view KeptChord(place: Int, chord: Chord) {
  fn press() {
    instrument.hold(chord)
    keeper.choose(place)
  }

  <Stop class="kept" aria-pressed={keeper.strip.chosen == place} on.press={press()}>
    {chord.lowest_first(instrument.tuning).map(names.of_tile).join(" ")}
  </Stop>
}

view EditButton(change: Edit, children: view(), ...button) {
  <Stop disabled={not keeper.allows(change)} on.press={keeper.apply(change)} ...>children()</Stop>
}

view Notices() {
  <div class="notices">
    <p class="tally" role="status">
      if keeper.progression.chords.size == most_chords {
        <b>"The strip is full, with {most_chords} chords."</b>
      } else {
        "{keeper.progression.chords.size} of {most_chords} chords kept."
      }
    </p>
  </div>
}
