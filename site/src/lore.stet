// What the page says about a tuning.
import ./dial { Dial }
import ./glazes { Glazing }
import ./tuning { Notes, Tuning, fewest_notes, most_notes }

// The tunings that have a button of their own.
pub const landmarks: List<Notes> = [12, 17, 19, 22, 31, 41, 53]

table story(notes: Notes) -> Str {
  12   => "The piano’s tuning. Its fifths are nearly pure, and its thirds are restless."
  17   => "Wide fifths and tiny half steps make for keen, leaning melodies."
  19   => "Minor thirds are all but pure. Guillaume Costeley wrote for it in 1558."
  22   => "The usual thirds turn bold and strange, and a sweeter one hides at C to D♯."
  24   => "These are quarter tones, but its fifth is the piano’s, so the tiles are too."
  31   => "Major thirds are all but pure, and so is C to A♯. Christiaan Huygens championed it."
  41   => "Fifths are all but pure. For a sweet major third, play C to F♭."
  53   => "Fifths are pure to any ear. For a sweet major third, play C to F♭."
  else => ""
}

pub fn remark_on(dial: Dial) -> Text {
  now = dial.tuning
  if dial.refusal() is some(reason) { return "Refused. {reason} Staying with {now.notes}." }
  "{story(now.notes)} {sharps_and_flats(now)} {reach(now)}".trim()
}

// One for each place on the slider.
pub const remarks: List<Text> = all_remarks()

fn all_remarks() -> List<Text> {
  var dial = Dial(), found = List<Text>()
  for notes in fewest_notes..=most_notes {
    dial.turn_to(notes)
    found.push(remark_on(dial))
  }

  found
}

fn sharps_and_flats(tuning: Tuning) -> Text {
  gap = tuning.half - tuning.sharp()
  if gap == 0 { return "C♯ and D♭ are one pitch." }
  side = if gap > 0 { "below" } else { "above" }
  "C♯ is {gap.abs().with_noun("step", "steps")} {side} D♭."
}

fn reach(tuning: Tuning) -> Text {
  reached = Glazing(tuning).steps.size
  if reached == tuning.notes {
    ""
  } else {
    "The tiles reach {reached} of its {tuning.notes} steps."
  }
}
