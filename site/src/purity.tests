fn words(steps: Int, notes: tuning.Notes) -> Text { of_steps(steps, Tuning(notes)).in_words() }

test "intervals miss pure by their published amounts" {
  expect words(7, 12) == "2.0¢ narrow of 3:2"
  expect words(4, 12) == "13.7¢ wide of 5:4"
  expect words(5, 19) == "0.1¢ wide of 6:5"
  expect words(10, 31) == "0.8¢ wide of 5:4"
  expect words(25, 31) == "1.1¢ narrow of 7:4"
  expect words(31, 53) == "0.1¢ narrow of 3:2"
}

test "octaves are left out, above and below" {
  expect words(each(-12, 0, 24), 12) == "exactly 1:1"
  expect words(each(-8, 16), 12) == "13.7¢ wide of 5:4"
}

test "octaves are put back, in lowest terms" {
  expect [0, 12, 24, 19, 16, 28, 40, 13].map(steps => with_octaves(steps, Tuning(12)).ratio.label())
    == ["1:1", "2:1", "4:1", "3:1", "5:2", "5:1", "10:1", "32:15"]

  // These are a step short of an octave and of two, so they're already nearest to 2:1.
  expect [52, 105].map(steps => with_octaves(steps, Tuning(53)).in_words())
    == ["22.6¢ narrow of 2:1", "22.6¢ narrow of 4:1"]
}

test "in every tuning, a wide interval keeps its miss, which is its true distance from its ratio" {
  for it in tuning.playable {
    for steps in 0..4 * it.notes {
      found = with_octaves(steps, it)
      (high, low) = (found.ratio.high, found.ratio.low)
      pure = 1200.0 * (F64(high) / F64(low)).log2()
      expect found.miss == of_steps(steps, it).miss
      expect found.miss.is_near(1200.0 * F64(steps) / F64(it.notes) - pure, 0.001)
      for factor in 2..=low { expect high % factor != 0 or low % factor != 0 }
    }
  }
}

// The piano's tritone is halfway between 7:5 and 10:7.
expect words(6, 12) == "17.5¢ wide of 7:5"

test "in every tuning, no listed ratio is nearer to a step than the one that's given" {
  for it in tuning.playable {
    for step in 0..Int(it.notes) {
      played = 2.0.pow(F64(step) / F64(it.notes))
      misses =
        ratios.map(ratio => (1200.0 * (played * F64(ratio.low) / F64(ratio.high)).log2()).abs())
      expect misses.all(other => of_steps(step, it).miss.abs() <= other + 0.001)
    }
  }
}

test "in every tuning, a step's miss is its true distance from the ratio that's given" {
  for it in tuning.playable {
    for step in 0..Int(it.notes) {
      found = of_steps(step, it)
      pure = 1200.0 * (F64(found.ratio.high) / F64(found.ratio.low)).log2()
      expect found.miss.is_near(1200.0 * F64(step) / F64(it.notes) - pure, 0.001)
    }
  }
}

test "sweetness falls from pure to sour" {
  expect of_steps(0, Tuning(12)).sweetness() == 1.0
  expect of_steps(4, Tuning(12)).sweetness().is_near(0.43, 0.01)
  expect of_steps(1, Tuning(19)).sweetness() == 0.0
}

expect [13.686, -5.18, -0.04, 0.0].map(cents => signed(cents, 1)) == ["+13.7", "−5.2", "0.0", "0.0"]
