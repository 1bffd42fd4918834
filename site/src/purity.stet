// How near an interval comes to a pure one, whose frequencies are in a simple ratio.
import ./tuning { Tuning }

// Sizes are in thousandths of a cent, so that a tie is a tie and not a matter of rounding.
const octave_size = 1_200_000

pub data Ratio { high: Int, low: Int, size: Int }

// Every ratio within an octave whose odd factors are 9 at most, and the pure half step with its
// inversion.
pub const ratios: List<Ratio> = [
  (1, 1), (16, 15), (10, 9), (9, 8), (8, 7), (7, 6), (6, 5), (5, 4), (9, 7), (4, 3), (7, 5),
  (10, 7), (3, 2), (14, 9), (8, 5), (5, 3), (12, 7), (7, 4), (16, 9), (9, 5), (15, 8), (2, 1),
].map(((high, low)) => Ratio(high, low))

pub fn Ratio.new(high: Int, low: Int) -> Ratio {
  octaves = (F64(high) / F64(low)).log2()
  Ratio { high, low, size: (octaves * F64(octave_size)).round().to_int_clamped() }
}

// A ratio that's in lowest terms stays so.
fn Ratio.octave_wider(self) -> Ratio {
  if @low % 2 == 0 { Ratio(@high, @low / 2) } else { Ratio(2 * @high, @low) }
}

pub fn Ratio.label(self) -> Text { "{@high}:{@low}" }

pub fn Ratio.cents(self) -> F64 { F64(@size) / 1000.0 }

// `miss` is in cents, and is positive if the tuning's interval is the wider.
pub data Purity { ratio: Ratio, miss: F64 }

// This goes by the interval's size and not by its name, as an ear does. Octaves are left out.
pub fn of_steps(steps: Int, tuning: Tuning) -> Purity {
  step = steps.floor_mod(tuning.notes)
  ratio = nearest_ratio(step, tuning.notes)
  Purity { ratio, miss: miss(step, tuning.notes, ratio) }
}

// The same miss, from a ratio that has the interval's whole octaves put back.
pub fn with_octaves(steps: Size, tuning: Tuning) -> Purity {
  var found = of_steps(steps, tuning)
  for _ in 0..steps / tuning.notes { found.ratio = found.ratio.octave_wider() }
  found
}

fn nearest_ratio(step: Int, notes: Int) -> Ratio {
  ratios.min_by(ratio => (step * octave_size - ratio.size * notes).abs())
    else panic("there are ratios")
}

pub fn miss(steps: Int, notes: tuning.Notes, ratio: Ratio) -> F64 {
  tuning.cents(steps, notes) - ratio.cents()
}

// An interval that misses by this many cents is plainly sour.
pub const sour_miss = 24.0

// From 1 for a pure interval down to 0 for a sour one.
pub fn Purity.sweetness(self) -> F64 { max(0.0, 1.0 - @miss.abs() / sour_miss) }

// Such as "13.7¢ wide of 5:4".
pub fn Purity.in_words(self) -> Text {
  if @miss == 0.0 { return "exactly {@ratio.label()}" }
  side = if @miss > 0.0 { "wide" } else { "narrow" }
  amount = if @miss.abs() < 0.05 { "under 0.1" } else { @miss.abs().to_fixed(1) }
  "{amount}¢ {side} of {@ratio.label()}"
}

// Such as "+13.7" or "−5.2". A miss that rounds to nothing has no sign.
pub fn signed(cents: F64, places: Int) -> Text {
  digits = cents.abs().to_fixed(places)
  if digits == 0.0.to_fixed(places) {
    digits
  } else if cents > 0.0 {
    "+{digits}"
  } else {
    "−{digits}"
  }
}
