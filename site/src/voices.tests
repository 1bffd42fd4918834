import ./helpers { chord_of, steps_by_name }
import ./names

test "two names for one pitch sound as one voice, until a tuning parts them" {
  pair = chord_of("C♯4 D♭4")
  expect of_chord(pair, Tuning(12)).map(voice => voice.level > 0.0) == [true, false]
  expect of_chord(pair, Tuning(19)).map(voice => voice.level > 0.0) == [true, true]
}

test "an octave is two voices, and a big chord's voices are quieter" {
  expect of_chord(chord_of("C3 C4 C5 G4"), Tuning(12)).map(voice => voice.level)
    == [0.5, 0.5, 0.5, 0.5]
}

test "the five pitches of a ninth chord are all at one level" {
  levels = of_chord(chord_of("C4 E4 G4 B♭4 D5"), Tuning(12)).map(voice => voice.level)
  expect levels.size == 5 and levels.all(level => level.is_near(0.447, 0.001))
}

// Equal levels could all be too faint. Two pitches or more share out one power, and a lone one has
// half of it.
test "in every tuning, a chord of any size has its full strength" {
  for within in tuning.playable {
    for size in 1..=tile.all.size {
      tiles = tile.all[..size]
      pitches = Set.of(tiles.map(it => steps_by_name(names.of_tile(it), within.notes))).size
      power = of_chord(Chord.of(tiles), within).sum(voice => voice.level * voice.level)
      expect power.is_near(if pitches == 1 { 0.5 } else { 1.0 }, 0.001)
    }
  }
}
