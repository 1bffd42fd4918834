import test_tabs { BrowserTab, css, open_tab }
import ./helpers { FakeSpeaker, click_dot, heard, part, touch_tile, tuning_shown }
import ./speaker { Speaker }

with test_tabs, Speaker = FakeSpeaker {}

fn remark(tab: BrowserTab) -> Text { tab.texts(css(".remark")).join(" ") }

test "a sharp parts company with a flat while both are held" {
  tab = open_tab("/")
  touch_tile(tab, "C♯4", 1)
  touch_tile(tab, "D♭4", 2)
  expect heard() == "277.2"
  expect remark(tab).ends_with("C♯ and D♭ are one pitch.")
  tab.press_in("19 notes", "enter")
  expect heard() == "271.3 281.4"
  expect remark(tab).ends_with("C♯ is 1 step below D♭.")
  tab.press_in("17 notes", "enter")
  expect heard() == "272.5 283.9"
  expect remark(tab).ends_with("C♯ is 1 step above D♭.")
}

test "a tuning that would scramble the layout is refused with its reason, and changes nothing" {
  tab = open_tab("/")
  tab.click("19 notes")
  tab.type("Notes in the octave", "16")
  expect remark(tab)
    == "Refused. With 16 notes the closest fifth is 675 cents. That’s so narrow that sharps run backward, and C♯ would be lower than C. Staying with 19."
  expect tuning_shown(tab) == "19" and tab.texts(part("B4", "detail")) == ["17"]
  tab.click("19 notes")
  expect remark(tab).starts_with("Minor thirds") and tab.value("Notes in the octave") == "19"
}

test "the steppers skip refused tunings, and stop at the ends" {
  tab = open_tab("/")
  expect tab.is_disabled("Fewer notes")
  tab.click("More notes")
  expect tuning_shown(tab) == "17"
  tab.type("Notes in the octave", "72")
  expect tab.is_disabled("More notes")
  tab.click("Fewer notes")
  expect tuning_shown(tab) == "71"
}

test "the page owns up to steps that no tile reaches" {
  tab = open_tab("/")
  tab.type("Notes in the octave", "38")
  expect remark(tab) == "C♯ is 2 steps below D♭. The tiles reach 19 of its 38 steps."
}

test "the chart draws a fifth at its size, and marks the refused tunings" {
  tab = open_tab("/")
  expect tab.count(css(".column.flawed")) == 19

  // 700 cents is 22 of the 50 that the chart spans.
  expect tab.attribute(css(".column.current i"), "style") == "bottom: 44%;"
}

test "in a small window, a click on the dot beside the slider's mark chooses that dot" {
  tab = open_tab("/")
  tab.resize(390, 900)
  click_dot(tab, 13)
  expect tab.value("Notes in the octave") == "13"
}

test "at any width, a click on a dot asks for that dot's tuning" {
  set_time_limit(180s)
  tab = open_tab("/")
  tab.resize(each(390, 961, 1600), 900)
  for notes in tuning.fewest_notes..=tuning.most_notes {
    click_dot(tab, notes)
    expect tab.value("Notes in the octave") == "{notes}"
  }
}

test "a spare finger can retune while others hold a chord" {
  tab = open_tab("/")
  touch_tile(tab, "C4", 1)
  touch_tile(tab, "E4", 2)
  tab.finger_down("31 notes", 10.0, 10.0, finger: 3)
  tab.finger_up(finger: 3)
  expect heard() == "261.6 327.2"
}

// These are worked out by hand, with each tuning's fifth in cents.
const refused: List<(Text, List<(Int, Int)>)> = [
  (
    "wide that half steps run backward, and F would be lower than E",
    [(6, 800), (8, 750), (13, 738), (18, 733)],
  ),
  (
    "wide that half steps vanish, and E and F would be one note",
    [(5, 720), (10, 720), (15, 720), (20, 720), (25, 720), (30, 720)],
  ),
  (
    "narrow that sharps run backward, and C♯ would be lower than C",
    [(9, 667), (11, 655), (16, 675), (23, 678)],
  ),
  (
    "narrow that sharps vanish, and C and C♯ would be one note",
    [(7, 686), (14, 686), (21, 686), (28, 686), (35, 686)],
  ),
]

test "every refusal gives its own reason, and a held chord sounds on as it was" {
  tab = open_tab("/")
  tab.click("Major")
  tab.click("31 notes")
  for (harm, tunings) in refused {
    for (notes, fifth) in tunings {
      tab.type("Notes in the octave", "{notes}")
      expect remark(tab)
        == "Refused. With {notes} notes the closest fifth is {fifth} cents. That’s so {harm}. Staying with 31."
      expect tuning_shown(tab) == "31" and heard() == "261.6 327.2 391.3"
    }
  }
}
