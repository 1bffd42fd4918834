// Ready-made chords, which can be laid down on any tile that has room for them.
import ./chord { Chord }
import ./interval { Interval, fifth, unison }
import ./tile { Tile }

const augmented_second = Interval { wholes: 2, halves: -1 }
const minor_third = Interval { wholes: 1, halves: 1 }
const major_third = Interval { wholes: 2 }
const augmented_sixth = Interval { wholes: 5 }
const minor_seventh = Interval { wholes: 4, halves: 2 }

pub table Shape | title: Str {
  major         | "Major"
  minor         | "Minor"
  seventh       | "Seventh"
  barbershop    | "Barbershop"
  subminor      | "Subminor"
}

fn Shape.intervals(self) -> List<Interval> {
  match self {
    :major => [unison, major_third, fifth]
    :minor => [unison, minor_third, fifth]
    :seventh => [unison, major_third, fifth, minor_seventh]
    :barbershop => [unison, major_third, fifth, augmented_sixth]
    :subminor => [unison, augmented_second, fifth]
  }
}

// It's none if part of the chord would be off the keyboard.
pub fn Shape.on(self, root: Tile) -> Chord? {
  var chord = Chord()
  for span in @intervals() { chord.add(try root.moved(span)) }
  chord
}
