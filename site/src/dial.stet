// The number of notes that the player has asked for, and the tuning that she has been given.
import ./tuning { Notes, Tuning, flaw_of, pitch_of_c_sharp, pitch_of_e, pitch_of_f, twelve }

pub type Dial { pub readonly asked: Notes, pub readonly tuning: Tuning }
  // She has what she asked for, unless it would scramble the layout.
  claim (@tuning.notes == @asked) == not scrambles(@asked)

spec fn scrambles(notes: Notes) -> Bool {
  pitch_of_f(notes) <= pitch_of_e(notes) or pitch_of_c_sharp(notes) <= 0
}

pub fn Dial.new() -> Dial { Dial { asked: twelve.notes, tuning: twelve } }

pub fn Dial.turn_to(edit self, notes: Notes) {
  claim @asked == notes
  claim if scrambles(notes) { @tuning == old @tuning } else { @tuning.notes == notes }

  self = Dial { asked: notes, tuning: Tuning(notes) catch _ { @tuning } }
}

// Why she wasn't given what she asked for.
pub fn Dial.refusal(self) -> Text? {
  claim (result is none) == (@tuning.notes == @asked)
  claim if result is some(reason) { is_true_reason(reason, @asked) }

  (try flaw_of(@asked)).reason(@asked)
}

// The words end by saying what would happen to two notes, and that's just what would happen.
spec fn is_true_reason(words: Str, notes: Notes) -> Bool {
  (e, f, c_sharp) = (pitch_of_e(notes), pitch_of_f(notes), pitch_of_c_sharp(notes))
  (f < e and words.ends_with("F would be lower than E."))
    or (f == e and words.ends_with("E and F would be one note."))
    or (c_sharp < 0 and words.ends_with("C♯ would be lower than C."))
    or (c_sharp == 0 and words.ends_with("C and C♯ would be one note."))
}
