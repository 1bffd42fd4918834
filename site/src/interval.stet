// An interval as the keyboard sees it: so many tiles one way and so many the other. It has no size
// until a tuning gives it one.
import json { Json }
import ./tuning { Tuning }

// This is far more than the width of the keyboard.
pub type Span = Int where -99 <= it <= 99

pub data Interval { wholes: Span = 0, halves: Span = 0 }
Interval is Json

pub const unison = Interval {}
pub const octave = Interval { wholes: 5, halves: 2 }
pub const fifth = Interval { wholes: 3, halves: 1 }

pub fn Interval.steps(self, tuning: Tuning) -> Int {
  claim if self == octave { result == tuning.notes }
  claim if self == fifth { result == tuning.fifth }

  @wholes * tuning.whole + @halves * tuning.half
}

// How many letters it goes up by, as in C, D, E.
pub fn Interval.letters(self) -> Int { @wholes + @halves }

// How far it goes along the chain of fifths, as in C, G, D. Octaves don't count.
pub fn Interval.fifths(self) -> Int { 2 * @wholes - 5 * @halves }
