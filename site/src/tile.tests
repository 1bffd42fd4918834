import ./helpers { named }

test "sharps and flats are one pitch in 12, and part either way in 19 and 17" {
  (sharp, flat) = (named("C♯4"), named("D♭4"))
  expect (sharp.steps(Tuning(12)), flat.steps(Tuning(12))) == (1, 1)
  expect (sharp.steps(Tuning(19)), flat.steps(Tuning(19))) == (1, 2)
  expect (sharp.steps(Tuning(17)), flat.steps(Tuning(17))) == (2, 1)
}

test "a note below middle C still has a step within the octave" {
  expect named("B3").steps(Tuning(31)) == -3
  expect named("B3").step_in_octave(Tuning(31)) == 28
}

test "twelve notes are the piano's, and the Cs never move" {
  expect named("A4").hertz(Tuning(12)).is_near(440.0, 0.001)
  expect named("A4").hertz(Tuning(19)).is_near(436.005, 0.001)
  for it in tuning.playable { expect named("C3").hertz(it).is_near(130.813, 0.001) }
}

test "the list of tiles leaves out none that's on the keyboard" {
  for wholes in -99..=99 {
    for halves in -99..=99 {
      if at(wholes, halves) is some(found) { expect all.count(it => it == found) == 1 }
    }
  }
}

expect at(Int.max_value(), 0) is none
