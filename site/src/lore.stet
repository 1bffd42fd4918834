// What the page says about a tuning.
import ./tuning { Notes, Tuning }

// The tunings that have a button of their own.
pub const landmarks: List<Notes> = [12, 17, 19, 22, 31, 41, 53]

table story(notes: Notes) -> Str {
  12   => "The piano’s tuning. Its fifths are nearly pure, and its thirds are restless."
  17   => "Wide fifths and tiny half steps make for keen, leaning melodies."
  19   => "Minor thirds are all but pure. Guillaume Costeley wrote for it in 1558."
  22   => "The usual thirds turn bold and strange, and a sweeter one hides at C to D♯."
  24   => "These are quarter tones, but its fifth is the piano’s, so the tiles are too."
  31   => "Major thirds are all but pure, and so is C to A♯. Christiaan Huygens championed it."
  41   => "Fifths are all but pure. For a sweet major third, play C to F♭."
  53   => "Fifths are pure to any ear. For a sweet major third, play C to F♭."
  else => ""
}

pub fn describe(tuning: Tuning) -> Text {
  "{story(tuning.notes)} {sharps_and_flats(tuning)}".trim()
}

fn sharps_and_flats(tuning: Tuning) -> Text {
  gap = tuning.half - tuning.sharp()
  if gap == 0 { return "C♯ and D♭ are one pitch." }
  side = if gap > 0 { "below" } else { "above" }
  "C♯ is {gap.abs().with_noun("step", "steps")} {side} D♭."
}

// `reached` is how many of the tuning's steps have a tile.
pub fn reach(tuning: Tuning, reached: Int) -> Text {
  if reached == tuning.notes {
    ""
  } else {
    "The tiles reach {reached} of its {tuning.notes} steps."
  }
}
