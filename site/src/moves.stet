// The four ways to nudge a held chord, which are the four ways that the grid runs.
import ./interval { Interval }

pub table Move | title: Str          | by: Interval {
  whole_down   | "Down a whole step" | Interval { wholes: -1 }
  half_down    | "Down a half step"  | Interval { halves: -1 }
  half_up      | "Up a half step"    | Interval { halves: 1 }
  whole_up     | "Up a whole step"   | Interval { wholes: 1 }
}
