// Ready-made chords, which can be laid down on any tile that has room for them.
import ./chord { Chord, has_same_intervals }
import ./interval { Interval, fifth, unison }
import ./tile { Tile }
import ./tuning { Tuning }

const augmented_second = Interval { wholes: 2, halves: -1 }
const minor_third = Interval { wholes: 1, halves: 1 }
const major_third = Interval { wholes: 2 }
const augmented_sixth = Interval { wholes: 5 }
const minor_seventh = Interval { wholes: 4, halves: 2 }

pub table Shape | title: Str {
  major         | "Major"
  minor         | "Minor"
  seventh       | "Seventh"
  barbershop    | "Barbershop"
  subminor      | "Subminor"
}

fn Shape.intervals(self) -> List<Interval> {
  match self {
    :major => [unison, major_third, fifth]
    :minor => [unison, minor_third, fifth]
    :seventh => [unison, major_third, fifth, minor_seventh]
    :barbershop => [unison, major_third, fifth, augmented_sixth]
    :subminor => [unison, augmented_second, fifth]
  }
}

// It's none if part of the chord would be off the keyboard.
pub fn Shape.on(self, root: Tile) -> Chord? {
  claim (result is none) == any span in @intervals() { root.moved(span) is none }
  claim if result is some(chord) {
    chord.tiles.map(note => root.interval_to(note)) == @intervals()
  }

  var chord = Chord()
  for span in @intervals() { chord.add(try root.moved(span)) }
  chord
}

pub proof fn is_the_same_on_every_root(shape: Shape, here: Tile, there: Tile) {
  claim if shape.on(here) is some(a) and shape.on(there) is some(b) {
    has_same_intervals(a, b) and a.moved(here.interval_to(there)) == b
  }
}

// The page lays a new shape on the lowest note that's sounding. If any other note were as low as
// the root, going from shape to shape would make the chord wander.
pub proof fn root_is_lowest(shape: Shape, root: Tile, tuning: Tuning) {
  claim if shape.on(root) is some(chord) {
    chord.tiles.has(root)
      and every note in chord.tiles { note == root or note.steps(tuning) > root.steps(tuning) }
  }
}
