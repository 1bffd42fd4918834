import ./names

fn row(notes: tuning.Notes) -> Text {
  Goal.all
    .map(goal => best(goal, Tuning(notes)))
    .map(it => "{names.of_tile(it.tile)} {purity.signed(it.miss, 1)}")
    .join(", ")
}

expect row(12) == "G4 −2.0, E4 +13.7, E♭4 −15.6, B♭4 +31.2"
expect row(22) == "G4 +7.1, D♯4 −4.5, F♭4 +11.6, B♭4 +13.0"
expect row(31) == "G4 −5.2, E4 +0.8, E♭4 −6.0, A♯4 −1.1"
expect row(53) == "G4 −0.1, F♭4 −1.4, D♯4 +1.3, C♭♭5 +4.8"

// Quarter tones have a seventh that's 18.8 cents narrow, but no tile plays it.
expect row(24) == row(12)
