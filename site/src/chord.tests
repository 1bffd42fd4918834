import ./helpers { chord_of, named, spelled }

fn after_move(text: Str, by: Interval) -> Text? { chord_of(text).moved(by).map(it => spelled(it)) }

test "a chord that's moved is spelled as a musician would transpose it" {
  expect after_move("C4 E4 G4", Interval { wholes: 1 }) == "D4 F♯4 A4"
  expect after_move("C4 E4 G4", Interval { halves: 1 }) == "D♭4 F4 A♭4"
  expect after_move("", Interval { halves: 1 }) == ""
}

expect after_move("C5 E5 G5", Interval { wholes: 1 }) is none

test "a tile is in a chord once at most" {
  var chord = chord_of("C4 E4 C4")
  expect spelled(chord) == "C4 E4"
  chord.remove(named("C4"))
  chord.remove(named("C4"))
  expect spelled(chord) == "E4"
}

test "which note is lowest depends on the tuning" {
  pair = chord_of("D♭4 C♯4")
  expect pair.lowest_first(Tuning(each(12, 19)))[0] == named("C♯4")
  expect pair.lowest_first(Tuning(17))[0] == named("D♭4")
}
