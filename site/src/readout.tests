import test_tabs { BrowserTab, css, open_tab }
import ./helpers { FakeSpeaker }
import ./speaker { Speaker }

with test_tabs, Speaker = FakeSpeaker {}

fn rows(tab: BrowserTab) -> List<Text> {
  List.filled_by(tab.count(css(".readout li")), index => {
    tab.texts(css(".readout li:nth-child({index + 1}) > :not(.meter)")).join(", ")
  })
}

test "a chord's intervals are the same steps wherever it's moved" {
  tab = open_tab("/")
  expect tab.is_visible("Press a star")
  tab.click("31 notes")
  tab.click("Major")
  expect rows(tab) == [
    "C4, lowest note, 261.6 Hz",
    "E4, major third, 10 steps, 0.8¢ wide of 5:4",
    "G4, perfect fifth, 18 steps, 5.2¢ narrow of 3:2",
  ]
  tab.click("Up a half step")
  expect rows(tab) == [
    "D♭4, lowest note, 279.8 Hz",
    "F4, major third, 10 steps, 0.8¢ wide of 5:4",
    "A♭4, perfect fifth, 18 steps, 5.2¢ narrow of 3:2",
  ]
}

test "the lowest note is the lowest by ear, whichever was pressed first" {
  tab = open_tab("/")
  tab.key_down("s")
  tab.key_down("3")
  expect rows(tab) == ["C♯4, lowest note, 277.2 Hz", "D♭4, diminished second, 0 steps, exactly 1:1"]
  tab.click("17 notes")
  expect rows(tab) == [
    "D♭4, lowest note, 272.5 Hz",
    "C♯4, reversed diminished second, 1 step, 41.1¢ narrow of 16:15",
  ]
}

test "a wide interval's dot is to the right of the middle" {
  tab = open_tab("/")
  tab.key_down("w")
  tab.key_down("r")

  // 13.7 cents is 57% of the 24 that each half of the meter spans.
  expect tab.attribute(css(".meter i"), "style") == "left: 79%;"
}
