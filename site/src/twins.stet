// Where an arrow takes some notes. If the names run out, it carries on to twins, which are other
// tiles with the very pitches that the notes were going to.
import ./interval { Interval }
import ./names
import ./tile { Tile }
import ./tuning { Tuning }

// The interval that carries these notes by an arrow's step, or none if they're stuck. It's one
// interval for them all, since a note that went to its twin alone would bend their shape, and the
// next tuning would let her hear that.
pub fn route(notes: [Tile], step: Interval, tuning: Tuning) -> Interval? {
  claim if fits(notes, step) { result == step }
  claim if result is some(by) { will_do(notes, by, step, tuning) }

  // They're stuck only if nothing will do.
  claim every other: Interval {
    if will_do(notes, other, step, tuning) { result is not none }
  }

  // Twins have the fewest sharps or flats that will do, and in a tie they're the sharpest.
  claim if result is some(by) and not fits(notes, step) {
    every other: Interval {
      if will_do(notes, other, step, tuning) {
        signs(notes, by) < signs(notes, other)
          or (signs(notes, by) == signs(notes, other) and by.fifths() >= other.fifths())
      }
    }
  }

  if has_room(notes, step) { return step }
  ways = ways_to_go(notes, step, tuning)
  ways.min_by(by => (accidentals_after(notes, by), -by.fifths()))
}

// Wherever the first note lands decides where the others do.
fn ways_to_go(notes: [Tile], step: Interval, tuning: Tuning) -> List<Interval> {
  require not notes.is_empty()
  claim every way: Interval { result.has(way) == will_do(notes, way, step, tuning) }

  reachable = tile.all.map(to => notes[0].interval_to(to))

  // No tile is overlooked.
  prove every to: Tile { tile.all.has(to) } by { tile.is_listed(to) }
  prove every way: Interval {
    if notes[0].moved(way) is some(to) {
      tile.all.has(to) and notes[0].interval_to(to) == way and reachable.has(way)
    }
  }

  // An interval adds the same steps to each note.
  prove every way: Interval {
    every note in notes {
      if note.moved(way) is some(to) { to.steps(tuning) == note.steps(tuning) + way.steps(tuning) }
    }
  }

  reachable.filter(by => by.steps(tuning) == step.steps(tuning) and has_room(notes, by))
}

fn has_room(notes: [Tile], by: Interval) -> Bool { notes.all(note => note.moved(by) is not none) }

fn accidentals_after(notes: [Tile], by: Interval) -> Int {
  claim if fits(notes, by) { result == signs(notes, by) }

  notes.sum(note => names.sharps(note.place.fifths() + by.fifths()).abs())
}

spec fn fits(notes: [Tile], by: Interval) -> Bool {
  every note in notes { note.moved(by) is not none }
}

// Going by this interval puts each note on a tile with the very pitch that the step leads to.
spec fn will_do(notes: [Tile], by: Interval, step: Interval, tuning: Tuning) -> Bool {
  every note in notes {
    note.moved(by) is some(to) and to.steps(tuning) == note.steps(tuning) + step.steps(tuning)
  }
}

// How many sharps and flats the notes would have. In the chain of fifths, the naturals run from F
// to B, and the names with one sign from F♭ to B♯.
spec fn signs(notes: [Tile], by: Interval) -> Int {
  notes.sum(note => {
    place = note.place.fifths() + by.fifths()
    if -1 <= place <= 5 { 0 } else if -8 <= place <= 12 { 1 } else { 2 }
  })
}
