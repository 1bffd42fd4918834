// How far a phone has slid along the keyboard, of which it shows half.
import ./chord { Chord }
import ./geometry
import ./hands { Hands }
import ./tile { Tile }

pub type Percent = Int where 0 <= it <= 100

// How far a sounding star and its rim reach, to each side of its center.
const reach = 0.64 * geometry.spacing

const shown_width = geometry.width / 2.0

// A star is wholly in sight from the first of these to the second. An outermost star's tip is a
// little beyond the keyboard's end, so the end counts as showing it.
fn least_for(star: Tile) -> Percent {
  (100.0 * (geometry.center(star).x + reach - shown_width) / shown_width).ceil()
    .to_int_clamped(0, 100)
}

fn most_for(star: Tile) -> Percent {
  (100.0 * (geometry.center(star).x - reach) / shown_width).floor().to_int_clamped(0, 100)
}

spec fn shows(percent: Int, chord: Chord) -> Bool {
  every star in chord.tiles { least_for(star) <= percent <= most_for(star) }
}

pub type Pan { pub readonly percent: Percent = 62 }

pub fn Pan.new() -> Pan { Pan {} }

pub fn Pan.slide_to(edit self, percent: Percent, hands: Hands) {
  claim if hands.landed.is_empty() { @percent == percent } else { identical(self, old self) }

  if hands.landed.is_empty() { @percent = percent }
}

pub fn Pan.show(edit self, chord: Chord, hands: Hands) {
  // The tiles never slide under a finger.
  claim hands.landed.is_empty() or @percent == old @percent

  // If the whole chord can be shown then it is, and no shorter slide would do.
  claim every other: Percent {
    if hands.landed.is_empty() and shows(other, chord) {
      shows(@percent, chord) and (@percent - old @percent).abs() <= (other - old @percent).abs()
    }
  }

  // If it's too wide, nothing is cut off its left end, which is at the edge of the screen.
  claim if hands.landed.is_empty() and not shows(@percent, chord) {
    (every star in chord.tiles { @percent <= most_for(star) })
      and any star in chord.tiles { @percent == most_for(star) }
  }

  least = chord.tiles.map(least_for).max() else return
  most = chord.tiles.map(most_for).min() else return
  @slide_to(min(most, max(least, @percent)), hands)
}
