fn sizes(notes: Notes) -> (Int, Int, Int) {
  tuning = Tuning(notes)
  (tuning.fifth, tuning.whole, tuning.half)
}

test "the well-known tunings have their textbook fifths, whole steps and half steps" {
  expect sizes(12) == (7, 2, 1)
  expect sizes(17) == (10, 3, 1)
  expect sizes(19) == (11, 3, 2)
  expect sizes(22) == (13, 4, 1)
  expect sizes(31) == (18, 5, 3)
  expect sizes(53) == (31, 9, 4)
  expect sizes(72) == (42, 12, 6)
}

test "no number of steps is nearer to 701.955 cents than the fifth is" {
  for notes in 5..=72 {
    miss = (cents(closest_fifth(notes), notes) - 701.955).abs()
    for other in 0..=notes { expect (cents(other, notes) - 701.955).abs() >= miss }
  }
}

test "each tuning that would scramble the layout is refused for its own flaw" {
  expect Tuning(each(6, 8, 13, 18)) fails :half_step_falls
  expect Tuning(each(5, 10, 15, 20, 25, 30)) fails :half_step_vanishes
  expect Tuning(each(9, 11, 16, 23)) fails :sharp_falls
  expect Tuning(each(7, 14, 21, 28, 35)) fails :sharp_vanishes
}

test "all the others can be played" {
  notes = playable.map(tuning => Int(tuning.notes))
  expect notes[..13] == [12, 17, 19, 22, 24, 26, 27, 29, 31, 32, 33, 34, 36]
  expect notes.size == 12 + (72 - 35)
}

test "stepping skips the refused tunings, and stops at each end" {
  expect twelve.next()?.notes == 17
  expect Tuning(22).previous()?.notes == 19
  expect twelve.previous() is none
  expect Tuning(72).next() is none
}

test "stepping either way passes over no tuning that can be played" {
  for index in 1..playable.size {
    (coarser, finer) = (playable[index - 1], playable[index])
    expect coarser.next() == finer and finer.previous() == coarser
  }
}

expect Flaw.half_step_falls.reason(13)
  == "With 13 notes the closest fifth is 738 cents. That’s so wide that half steps run backward, and F would be lower than E."
