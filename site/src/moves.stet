// The four ways to nudge a held chord, which are the four ways that the grid runs.
import ./interval { Interval }

// Half steps rise down the screen, and the arrow keys follow the picture.
pub table Move | title: Str          | by: Interval            | arrow_key: Str {
  whole_down   | "Down a whole step" | Interval { wholes: -1 } | "left"
  half_down    | "Down a half step"  | Interval { halves: -1 } | "up"
  half_up      | "Up a half step"    | Interval { halves: 1 }  | "down"
  whole_up     | "Up a whole step"   | Interval { wholes: 1 }  | "right"
}
