import ./helpers { chord_of }

test "two names for one pitch sound as one voice, until a tuning parts them" {
  pair = chord_of("C♯4 D♭4")
  expect of_chord(pair, Tuning(12)).map(voice => voice.level > 0.0) == [true, false]
  expect of_chord(pair, Tuning(19)).map(voice => voice.level > 0.0) == [true, true]
}

test "an octave is two voices, and a big chord's voices are quieter" {
  expect of_chord(chord_of("C3 C4 C5 G4"), Tuning(12)).map(voice => voice.level)
    == [0.5, 0.5, 0.5, 0.5]
}
