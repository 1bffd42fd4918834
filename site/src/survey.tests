import ./helpers { steps_by_name }
import ./names

fn row(notes: tuning.Notes) -> Text {
  Goal.all
    .map(goal => best(goal, Tuning(notes)))
    .map(it => "{names.of_tile(it.tile)} {purity.signed(it.miss, 1)}")
    .join(", ")
}

expect row(12) == "G4 −2.0, E4 +13.7, E♭4 −15.6, B♭4 +31.2"
expect row(22) == "G4 +7.1, D♯4 −4.5, F♭4 +11.6, B♭4 +13.0"
expect row(31) == "G4 −5.2, E4 +0.8, E♭4 −6.0, A♯4 −1.1"
expect row(53) == "G4 −0.1, F♭4 −1.4, D♯4 +1.3, C♭♭5 +4.8"

// Quarter tones have a seventh that's 18.8 cents narrow, but no tile plays it.
expect row(24) == row(12)

test "in every tuning, an entry's miss is true, and no tile has a smaller one" {
  (goal, ratio) = each(
    (Goal.fifth, 3.0 / 2.0),
    (Goal.major_third, 5.0 / 4.0),
    (Goal.minor_third, 6.0 / 5.0),
    (Goal.seventh, 7.0 / 4.0),
  )
  for within in tuning.playable {
    found = best(goal, within)
    expect found.miss.is_near(miss_by_name(found.tile, within.notes, ratio), 0.001)
    expect tile.all.all(
      it => found.miss.abs() <= miss_by_name(it, within.notes, ratio).abs() + 0.001
    )
  }
}

fn miss_by_name(note: Tile, notes: Int, ratio: F64) -> F64 {
  1200.0 * (F64(steps_by_name(names.of_tile(note), notes)) / F64(notes) - ratio.log2())
}
