import test_tabs { BrowserTab, css, open_tab, wait }
import ./helpers {
  FakeSpeaker, heard, is_holding, is_shared, keep, kept, let_page_rest, open_with_a4_kept,
  short_link, touch_tile, tuning_and_pace,
}
import ./speaker { Speaker }

with test_tabs, Speaker = FakeSpeaker {}

fn asked(tab: BrowserTab) -> List<Text> { tab.texts(css("dialog h2")) }

test "Make it mine asks before it replaces her chords, and a double click isn't a yes" {
  set_time_limit(120s)
  tab = open_tab("/")
  for button in ["Major", "Keep", "Minor", "Keep"] { tab.click(button) }
  tab.visit(short_link)
  saved = tab.stored(:local, "progression")
  tab.double_click("Make it mine")
  expect tab.stored(:local, "progression") == saved
  expect asked(tab) == ["Replace your 2 chords?"]
  tab.click("Cancel")
  expect asked(tab) == [] and kept(tab) == ["D4", "E4"] and is_shared(tab)
  expect tab.address() == short_link
  tab.visit("/")
  expect kept(tab) == ["C4 E4 G4", "C4 E♭4 G4"]
  tab.visit(short_link)
  for button in ["Make it mine", "Replace mine"] { tab.click(button) }
  tab.reload()
  expect kept(tab) == ["D4", "E4"] and tuning_and_pace(tab) == "12, 1 s" and not is_shared(tab)
}

test "nothing is asked if she has no chords, or the same ones at any pace and in any order of notes" {
  tab = open_tab("/")
  for link in [short_link[..], short_link, "/?chords=D4-E4&pace=4&notes=12"] {
    tab.visit(link)
    tab.click("Make it mine")
    expect asked(tab) == [] and not is_shared(tab)
    tab.reload()
    expect kept(tab) == ["D4", "E4"]
  }

  for button in ["Clear", "Major", "Keep"] { tab.click(button) }
  tab.visit("/?chords=G4.C4.E4&pace=1&notes=12")
  tab.click("Make it mine")
  expect asked(tab) == [] and not is_shared(tab)
}

test "she's asked about another spelling, a longer progression, and one that she has cleared" {
  tab = open_with_a4_kept("/")
  for chords in ["Gss4", "A4.C5", "A4-A4", "A4"] {
    tab.visit("/?chords={chords}&pace=2&notes=12")
    if chords == "A4" { tab.click("Clear") }
    tab.click("Make it mine")
    expect asked(tab) == ["Replace your 1 chord?"]
  }
}

test "Cancel leaves it playing, and Escape declines and silences" {
  tab = open_with_a4_kept(short_link)
  for button in ["Play", "Make it mine", "Cancel"] { tab.click(button) }
  expect heard() == "291.9" and tab.is_visible("Stop")
  tab.click("Make it mine")
  tab.press("escape")
  expect asked(tab) == [] and heard() == "" and is_shared(tab)
  tab.visit("/")
  expect kept(tab) == ["A4"]
}

test "a second Enter isn't a yes, and she keeps her place" {
  tab = open_with_a4_kept(short_link)
  tab.press_in("Make it mine", "enter")
  expect tab.is_focused("Cancel")
  tab.press("enter")
  expect asked(tab) == [] and is_shared(tab) and tab.is_focused("Make it mine")
}

test "a yes is for the chords that she was asked about, and not for what another tab has saved" {
  tab = open_with_a4_kept(short_link)
  other = open_tab("/")
  tab.click("Make it mine")
  keep(other, ["B4"])
  if each(false, true) {
    newest = other.stored(:local, "progression")
    other.click("Clear")
    tab.store(:local, "progression", newest, is_heard: false)
  }

  tab.click("Replace mine")
  expect asked(tab) == ["Replace your 2 chords?"] and is_shared(tab)
  tab.click("Replace mine")
  expect kept(other) == ["D4", "E4"] and not is_shared(tab)
}

test "a note that's let go while she's being asked stops, and a spare finger can answer" {
  tab = open_with_a4_kept(short_link)
  let_page_rest()  // It has scrolled to the link's mark.
  tab.key_down("w")
  touch_tile(tab, "A4", 1)
  for button in ["Make it mine", "Cancel", "Make it mine"] {
    tab.finger_down(button, 10.0, 10.0, finger: 2)
    tab.finger_up(finger: 2)
    expect asked(tab).size == if button == "Cancel" { 0 } else { 1 }
    wait(1s)
  }

  expect heard() == "261.6 436.0"
  tab.key_up("w")
  tab.finger_up(finger: 1)
  expect heard() == ""
}

test "the space bar is Hold after a click answers a question that a key asked" {
  tab = open_tab("/")
  for button in ["Minor", "Keep"] { tab.click(button) }
  tab.visit("/?chords=D4&pace=2&notes=12")
  tab.press_in("Make it mine", "enter")
  tab.click(each("Cancel", "Replace mine"))
  tab.press("space")
  expect is_holding(tab)
}
