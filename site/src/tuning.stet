// Equal divisions of the octave, and which of them the keyboard can be tuned to.
import big { power }

pub const fewest_notes = 5
pub const most_notes = 72

pub type Notes = Int where fewest_notes <= it <= most_notes

// The ways in which a tuning can scramble the layout.
pub type Flaw = half_step_falls | half_step_vanishes | sharp_falls | sharp_vanishes

// Whether no other number of steps comes as near to a pure fifth, which is a ratio of 3:2. That's
// so if 3:2 is within half a step either way, or 2^((fifth - ½)/notes) < 3/2 < 2^((fifth +
// ½)/notes). Raising each side to the power 2·notes leaves whole numbers, so nothing here is
// rounded.
spec fn is_closest_fifth(notes: Int, fifth: Int) -> Bool {
  fifth >= 1
    and power(2, 2 * (notes + fifth) - 1) < power(3, 2 * notes) < power(2, 2 * (notes + fifth) + 1)
}

pub fn closest_fifth(notes: Notes) -> Int {
  claim is_closest_fifth(notes, result)

  // A pure fifth is 0.584963 of an octave.
  (notes * 584_963 + 500_000) / 1_000_000
}

// Two fifths up and an octave down, as from C through G to D.
pub fn whole_step(notes: Notes) -> Int { 2 * closest_fifth(notes) - notes }

// Three octaves up and five fifths down, as from E to F.
pub fn half_step(notes: Notes) -> Int { 3 * notes - 5 * closest_fifth(notes) }

pub type Tuning {
  pub readonly notes: Notes,
  pub readonly fifth: Int,
  pub readonly whole: Int,
  pub readonly half: Int,
}
  claim is_closest_fifth(@notes, @fifth)
  claim 5 * @whole + 2 * @half == @notes and 3 * @whole + @half == @fifth
  claim 0 < @half < @whole

pub fn Tuning.new(notes: Notes) -> Tuning {
  // The layout is in order just when the fifth is between 4/7 and 3/5 of the octave.
  claim succeeds == (7 * closest_fifth(notes) > 4 * notes and 5 * closest_fifth(notes) < 3 * notes)
  claim if succeeds { result.notes == notes }

  (whole, half) = (whole_step(notes), half_step(notes))
  if half < 0 { fail Flaw.half_step_falls }
  if half == 0 { fail Flaw.half_step_vanishes }
  if whole < half { fail Flaw.sharp_falls }
  if whole == half { fail Flaw.sharp_vanishes }
  Tuning { notes, fifth: closest_fifth(notes), whole, half }
}

// The steps from middle C to the note that's so many closest fifths up and octaves down. Unlike a
// tile's steps, this has a meaning in a tuning that's refused.
spec fn pitch(notes: Notes, fifths: Int, octaves: Int) -> Int {
  fifths * closest_fifth(notes) - octaves * notes
}

pub spec fn pitch_of_e(notes: Notes) -> Int { pitch(notes, 4, 2) }

pub spec fn pitch_of_f(notes: Notes) -> Int { pitch(notes, -1, -1) }

pub spec fn pitch_of_c_sharp(notes: Notes) -> Int { pitch(notes, 7, 4) }

pub fn flaw_of(notes: Notes) -> Flaw? {
  claim (result == :half_step_falls) == (pitch_of_f(notes) < pitch_of_e(notes))
  claim (result == :half_step_vanishes) == (pitch_of_f(notes) == pitch_of_e(notes))
  claim (result == :sharp_falls) == (pitch_of_c_sharp(notes) < 0)
  claim (result == :sharp_vanishes) == (pitch_of_c_sharp(notes) == 0)

  _ = Tuning(notes) catch flaw { return flaw }
  none
}

// How many steps a sharp raises a note by.
pub fn Tuning.sharp(self) -> Int { @whole - @half }

// A cent is a hundredth of a piano's half step.
pub fn cents(steps: Int, notes: Notes) -> F64 { 1200.0 * F64(steps) / F64(notes) }

pub const twelve = Tuning(12) catch _ { panic("twelve notes can be played") }

// Every tuning that isn't refused, from the fewest notes to the most.
pub const playable: List<Tuning> = playable_tunings()

fn playable_tunings() -> List<Tuning> {
  var found = List<Tuning>()
  for notes in fewest_notes..=most_notes {
    found.push(Tuning(notes) catch _ { continue })
  }

  found
}

pub fn Tuning.next(self) -> Tuning? { playable.first_where(other => other.notes > @notes) }

pub fn Tuning.previous(self) -> Tuning? { playable.last_where(other => other.notes < @notes) }

// Says why a number of notes was refused, in terms of notes that a player knows.
pub fn Flaw.reason(self, notes: Notes) -> Text {
  size = cents(closest_fifth(notes), notes).to_fixed(0)
  harm = match self {
    :half_step_falls => "wide that half steps run backward, and F would be lower than E"
    :half_step_vanishes => "wide that half steps vanish, and E and F would be one note"
    :sharp_falls => "narrow that sharps run backward, and C♯ would be lower than C"
    :sharp_vanishes => "narrow that sharps vanish, and C and C♯ would be one note"
  }

  "With {notes} notes the closest fifth is {size} cents. That’s so {harm}."
}
