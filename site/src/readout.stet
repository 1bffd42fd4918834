// The sounding notes, each measured from the lowest.
import ./instrument
import ./names
import ./purity { sour_miss }
import ./tile { Tile }

pub view Readout() {
  <div class="readout">
    if instrument.notes.is_empty() {
      <h2>"Press a star"</h2>
      <p>"Or pick a chord, and change the number of notes while it sounds."</p>
      <p>
        <b>"Same color, same step."</b>
        " Tiles match only when they’re one note, in any octave."
      </p>
      <p>
        <b>"Fuller star, purer interval,"</b>
        " measured from your lowest note, or from C while you’re silent."
      </p>
    } else {
      <ol aria-label="Sounding notes, from the lowest">
        for note in instrument.notes key names.of_tile(note) { <Note note={note}/> }
      </ol>
    }
  </div>
}

view Note(note: Tile) {
  interval = instrument.root.interval_to(note)

  <li>
    <span class="swatch" style.background-color="{instrument.glazing.of_tile(note).bright}">
      {names.of_tile(note)}
    </span>
    if note == instrument.root {
      <span class="what">"lowest note"</span>
      <span class="steps">"{note.hertz(instrument.tuning).to_fixed(1)} Hz"</span>
    } else {
      steps = interval.steps(instrument.tuning)
      nearest = purity.with_octaves(steps, instrument.tuning)
      <span class="what">{names.of_interval(interval)}</span>
      <span class="steps">{steps.with_noun("step", "steps")}</span>
      <span class="miss">{nearest.in_words()}</span>
      <Meter miss={nearest.miss}/>
    }
  </li>
}

// Like a tuner's needle, the dot is in the middle for a pure interval, and to the left for a narrow
// one.
view Meter(miss: F64) {
  percent = (50.0 + 50.0 * miss / sour_miss).clamp(0.0, 100.0)

  <span class="meter" aria-hidden="true"><i style.left="{percent.round()}%"></i></span>
}
