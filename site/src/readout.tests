import test_tabs { BrowserTab, css, open_tab }
import ./helpers { FakeSpeaker, click_tile, heard, is_holding, kept, kept_chord, tuning_shown }
import ./speaker { Speaker }

with test_tabs, Speaker = FakeSpeaker {}

fn rows(tab: BrowserTab) -> List<Text> {
  List.filled_by(tab.count(css(".readout li")), index => {
    tab.texts(css(".readout li:nth-child({index + 1}) > :not(.meter)")).join(", ")
  })
}

test "the README's first chord is held, retuned and kept, with the figures that it gives" {
  with_12: List<Text> = [
    "C4, lowest note, 261.6 Hz",
    "E4, major third, 4 steps, 13.7¢ wide of 5:4",
    "G4, perfect fifth, 7 steps, 2.0¢ narrow of 3:2",
  ]
  tab = open_tab("/")
  tab.click("Major")
  expect is_holding(tab) and rows(tab) == with_12
  tab.click("31 notes")
  expect rows(tab) == [
    "C4, lowest note, 261.6 Hz",
    "E4, major third, 10 steps, 0.8¢ wide of 5:4",
    "G4, perfect fifth, 18 steps, 5.2¢ narrow of 3:2",
  ]
  tab.click("Keep")
  expect kept(tab) == ["C4 E4 G4"] and tab.is_visible("1 of 16 chords kept.")
  tab.reload()
  expect heard() == "" and tuning_shown(tab) == "12" and kept(tab) == ["C4 E4 G4"]
  tab.click(kept_chord(1))
  expect rows(tab) == with_12
}

test "a chord's intervals are the same steps wherever it's moved" {
  tab = open_tab("/")
  expect tab.is_visible("Press a star")
  tab.click("31 notes")
  tab.click("Major")
  expect rows(tab) == [
    "C4, lowest note, 261.6 Hz",
    "E4, major third, 10 steps, 0.8¢ wide of 5:4",
    "G4, perfect fifth, 18 steps, 5.2¢ narrow of 3:2",
  ]
  tab.click("Up a half step")
  expect rows(tab) == [
    "D♭4, lowest note, 279.8 Hz",
    "F4, major third, 10 steps, 0.8¢ wide of 5:4",
    "A♭4, perfect fifth, 18 steps, 5.2¢ narrow of 3:2",
  ]
}

test "a chord that has gone to twins has a major chord's figures in another tuning" {
  tab = open_tab("/")
  for button in ["Major"] + List.filled(4, "Up a half step") + ["31 notes"] { tab.click(button) }
  expect rows(tab) == [
    "E4, lowest note, 327.2 Hz",
    "G♯4, major third, 10 steps, 0.8¢ wide of 5:4",
    "B4, perfect fifth, 18 steps, 5.2¢ narrow of 3:2",
  ]
}

test "the lowest note is the lowest by ear, whichever was pressed first" {
  tab = open_tab("/")
  tab.key_down("s")
  tab.key_down("3")
  expect rows(tab) == ["C♯4, lowest note, 277.2 Hz", "D♭4, diminished second, 0 steps, exactly 1:1"]
  tab.click("17 notes")
  expect rows(tab) == [
    "D♭4, lowest note, 272.5 Hz",
    "C♯4, reversed diminished second, 1 step, 41.1¢ narrow of 16:15",
  ]
}

test "an interval of an octave or more has its own name and ratio" {
  tab = open_tab("/")
  tab.click("Hold")
  for name in ["C3", "C4", "E4", "C5", "G5"] { click_tile(tab, name) }
  expect rows(tab) == [
    "C3, lowest note, 130.8 Hz",
    "C4, perfect octave, 12 steps, exactly 2:1",
    "E4, major tenth, 16 steps, 13.7¢ wide of 5:2",
    "C5, perfect fifteenth, 24 steps, exactly 4:1",
    "G5, perfect nineteenth, 31 steps, 2.0¢ narrow of 6:1",
  ]
}

test "a ninth is a ninth in any tuning" {
  tab = open_tab("/")
  tab.click("Hold")
  for name in ["C4", "E4", "G4", "B♭4", "D5"] { click_tile(tab, name) }
  expect heard() == "261.6 329.6 392.0 466.2 587.3"
  expect rows(tab)[4] == "D5, major ninth, 14 steps, 3.9¢ narrow of 9:4"
  tab.click("31 notes")
  expect rows(tab)[4] == "D5, major ninth, 36 steps, 10.4¢ narrow of 9:4"
}

test "a name goes by its letters and a ratio by its steps, where only one reaches the octave" {
  tab = open_tab("/")
  tab.click("Hold")
  for name in ["C4", "B♯4", "C♭5"] { click_tile(tab, name) }
  expect rows(tab)[1..] == [
    "C♭5, diminished octave, 11 steps, 11.7¢ wide of 15:8",
    "B♯4, augmented seventh, 12 steps, exactly 2:1",
  ]
}

test "a wide interval's dot is to the right of the middle" {
  tab = open_tab("/")
  tab.key_down("w")
  tab.key_down("r")

  // 13.7 cents is 57% of the 24 that each half of the meter spans.
  expect tab.attribute(css(".meter i"), "style") == "left: 79%;"
}
