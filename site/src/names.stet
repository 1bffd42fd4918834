// What musicians call notes and intervals. A name depends only on a place, and not on the tuning.
import ./interval { Interval }
import ./tile { Tile }

const letters: List<Text> = ["F", "C", "G", "D", "A", "E", "B"]

// These go as far as the keyboard's widest interval.
const ordinals: List<Text> = [
  "unison", "second", "third", "fourth", "fifth", "sixth", "seventh", "octave", "ninth", "tenth",
  "eleventh", "twelfth", "thirteenth", "fourteenth", "fifteenth", "sixteenth", "seventeenth",
  "eighteenth", "nineteenth", "twentieth", "twenty-first", "twenty-second",
]

// These three take a place in the chain of fifths, where C is 0.
pub fn letter(fifths: Int) -> Text { letters[(fifths + 1).floor_mod(7)] }

// Flats count as negative.
pub fn sharps(fifths: Int) -> Int { (fifths + 1).floor_div(7) }

pub fn of_fifths(fifths: Int) -> Text { letter(fifths) + accidentals(fifths) }

pub fn accidentals(fifths: Int) -> Text {
  count = sharps(fifths)
  if count < 0 { "♭".repeat(-count) } else { "♯".repeat(count) }
}

// Such as "F♯".
pub fn of_note(tile: Tile) -> Text { of_fifths(tile.place.fifths()) }

// Middle C starts octave 4. The number goes by the letter, so C♭4 is just below C4.
pub fn octave_number(tile: Tile) -> Int { 4 + tile.place.letters().floor_div(7) }

// Such as "F♯4".
pub fn of_tile(tile: Tile) -> Text { "{of_note(tile)}{octave_number(tile)}" }

// This is for names that are written in the source, so a wrong one is a bug.
pub fn tile_called(name: Str) -> Tile {
  tile.all.first_where(it => of_tile(it) == name) else panic("no tile is called {name}")
}

// Such as "minor third" or "major ninth". It's for an interval between two tiles.
pub fn of_interval(span: Interval) -> Text {
  // In some tunings C♯ is above D♭, so an interval that sounds upward can be written downward.
  if span.letters() < 0 or (span.letters() == 0 and span.fifths() < 0) {
    return "reversed {of_interval(Interval { wholes: -span.wholes, halves: -span.halves })}"
  }

  "{quality(span.fifths())} {ordinals[span.letters()]}"
}

fn quality(fifths: Int) -> Text {
  if fifths.abs() <= 1 { return "perfect" }
  if fifths.abs() <= 5 {
    return if fifths > 0 { "major" } else { "minor" }
  }

  word = if fifths > 0 { "augmented" } else { "diminished" }
  match (fifths.abs() + 1) / 7 {
    1 => word
    2 => "doubly {word}"
    times => "{times}× {word}"
  }
}
