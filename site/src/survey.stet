// How near each tuning's keyboard can get to the main pure intervals.
import ./purity { Ratio }
import ./tile { Tile }
import ./tuning { Tuning }

pub table Goal | title: Str    | ratio: Ratio {
  fifth        | "Fifth"       | Ratio(3, 2)
  major_third  | "Major third" | Ratio(5, 4)
  minor_third  | "Minor third" | Ratio(6, 5)
  seventh      | "Seventh"     | Ratio(7, 4)
}

// `miss` is in cents.
pub data Best { tile: Tile, miss: F64 }

// The tile that's nearest to this interval above middle C. Of several with one pitch, it's the one
// with the plainest name.
pub fn best(goal: Goal, within: Tuning) -> Best {
  plainest_first = tile.all.sorted_by(it => (it.place.fifths() - 2).abs())
  tries = plainest_first.map(it => Best {
    tile: it,
    miss: purity.miss(it.steps(within), within.notes, goal.ratio),
  })

  tries.min_by(it => it.miss.abs()) else panic("there are tiles")
}
