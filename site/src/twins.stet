// Where an arrow takes some notes. If the names run out, it carries on to twins, which are other
// tiles with the very pitches that the notes were going to.
import ./interval { Interval }
import ./names
import ./tile { Tile }
import ./tuning { Tuning }

pub const notice = "Changed the spelling to stay on the keyboard."

// The interval that carries these notes by an arrow's step, or none if they're stuck. It's one
// interval for them all, since a note that went to its twin alone would bend their shape, and the
// next tuning would let her hear that.
pub fn route(notes: [Tile], step: Interval, tuning: Tuning) -> Interval? {
  if has_room(notes, step) { return step }
  tile.all
    .map(to => notes[0].interval_to(to))
    .filter(by => by.steps(tuning) == step.steps(tuning) and has_room(notes, by))
    .min_by(by => (accidentals_after(notes, by), -by.fifths()))
}

fn has_room(notes: [Tile], by: Interval) -> Bool { notes.all(note => note.moved(by) is not none) }

fn accidentals_after(notes: [Tile], by: Interval) -> Int {
  notes.sum(note => names.sharps(note.place.fifths() + by.fifths()).abs())
}
