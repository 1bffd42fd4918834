import test_tabs { BrowserTab, css, open_tab, wait }
import ./helpers {
  FakeSpeaker, chord_is_stuck, click_tile, heard, listed, lit, point_at_tile, respelled, touch_tile,
}
import ./speaker { Speaker }

with test_tabs, Speaker = FakeSpeaker {}

test "with Hold on, clicks build a chord and take it apart" {
  tab = open_tab("/")
  tab.click("Hold")
  for name in ["C4", "E♭4", "G4"] { click_tile(tab, name) }
  expect heard() == "261.6 311.1 392.0"
  expect tab.attribute("Minor", "aria-pressed") == "true"
  click_tile(tab, "E♭4")
  expect lit(tab) == "C4 G" and tab.attribute("Minor", "aria-pressed") == "false"
  tab.click("Hold")
  expect heard() == ""
}

test "a held chord keeps its tiles through a change of tuning" {
  tab = open_tab("/")
  tab.click("Major")
  expect heard() == "261.6 329.6 392.0"
  tab.click("31 notes")
  expect lit(tab) == "C4 E G" and heard() == "261.6 327.2 391.3"
  tab.click("Silence")
  expect heard() == "" and tab.is_disabled("Silence")
}

test "the arrows move a chord as far as the edge, and a new shape keeps its root" {
  tab = open_tab("/")
  expect tab.is_disabled("Up a whole step")
  tab.click("Major")
  tab.click("Up a whole step")
  expect lit(tab) == "D F♯ A"
  tab.click("Down a half step")
  expect lit(tab) == "C♯ E♯ G♯"
  tab.click("Down a half step")
  expect lit(tab) == "B♯ D♯♯ F♯♯"
  tab.click("53 notes")
  expect tab.is_disabled("Down a half step") and tab.is_disabled("Barbershop")
  tab.click("Up a half step")
  tab.click("Down a whole step")
  tab.click("Minor")
  expect lit(tab) == "B D F♯"
}

test "dragging a held tile carries the whole chord" {
  tab = open_tab("/")
  tab.click("Major")
  point_at_tile(tab, "E4")
  tab.pointer_down()
  point_at_tile(tab, "C♯4")
  tab.pointer_up()
  expect lit(tab) == "A C♯ E" and heard() == "220.0 277.2 329.6"
}

test "a chord that's dragged off the keyboard by its outermost note keeps that note" {
  tab = open_tab("/")
  tab.click("Hold")
  click_tile(tab, "C3")
  tab.click("Major")
  point_at_tile(tab, "C3")
  tab.pointer_down()
  tab.point_at(css("#field"), 2.0, 430.0)
  tab.pointer_up()
  expect lit(tab) == "C3 E G"
}

test "turning Hold off leaves the tile that a finger is on, and not the one that it came down on" {
  tab = open_tab("/")
  tab.click("Hold")
  point_at_tile(tab, "C4")
  tab.pointer_down()
  point_at_tile(tab, "A4")
  tab.press("space")
  expect heard() == "440.0"
}

test "a spare finger on Hold catches the chord under the others" {
  tab = open_tab("/")
  touch_tile(tab, "C4", 1)
  tab.finger_down("Hold", 10.0, 10.0, finger: 2)
  tab.finger_up(finger: 2)
  tab.finger_up(finger: 1)
  expect lit(tab) == "C4"
}

test "neither an interrupted touch nor a right click drops a held note" {
  tab = open_tab("/")
  tab.click("Major")
  touch_tile(tab, "E4", 1)
  tab.cancel_touch()
  tab.right_click(css(".tile[aria-label='G4']"))
  expect lit(tab) == "C4 E G"
}

test "each ready-made chord is laid on the lowest note" {
  tab = open_tab("/")
  tab.click("Hold")
  click_tile(tab, "E♭4")
  for (shape, names) in [
    ("Barbershop", "E♭ G B♭ C♯"),
    ("Subminor", "E♭ F♯ B♭"),
    ("Seventh", "E♭ G B♭ D♭"),
    ("Minor", "E♭ G♭ B♭"),
    ("Major", "E♭ G B♭"),
  ] {
    tab.click(shape)
    expect lit(tab) == names
      and tab.texts(css(".chord-bar .segmented [aria-pressed=true]")) == [shape]
  }
}

fn open_holding(chord: Str) -> BrowserTab {
  tab = open_tab("/")
  tab.click("Hold")
  for name in chord.words() { click_tile(tab, name) }
  tab
}

test "a note carries on to its twin by the button or the key, and only that brings a brief word" {
  tab = open_holding("C4")
  is_by_key = each(false, true)
  for (name, hertz) in [("D♭4", "277.2"), ("E♭♭4", "293.7"), ("F♭♭4", "311.1"), ("E4", "329.6")] {
    if is_by_key { tab.press("down") } else { tab.click("Up a half step") }
    expect listed(tab) == name and heard() == hertz
    expect tab.is_visible(respelled) == (name == "E4")
  }

  wait(4s)
  expect not tab.is_visible(respelled)
}

test "going down, a note takes the sharp and not the flat" {
  tab = open_holding("C4")
  for name in ["B3", "A♯3", "G♯♯3", "G♯3"] {
    tab.click("Down a half step")
    expect listed(tab) == name
  }

  expect heard() == "207.7"
}

test "a major chord goes up through all twelve keys, and is a major chord in each" {
  tab = open_tab("/")
  tab.click("Major")
  for _ in 0..3 { tab.click("Up a half step") }
  expect listed(tab) == "F♭♭4 A♭♭4 C♭♭5"
  tab.click("Up a half step")
  expect listed(tab) == "E4 G♯4 B4" and heard() == "329.6 415.3 493.9"
  for _ in 0..8 {
    tab.click("Up a half step")
    expect tab.attribute("Major", "aria-pressed") == "true"
  }

  expect heard() == "523.3 659.3 784.0"
}

test "which star is a twin depends on the tuning that's in use, and not on one that was refused" {
  tab = open_holding("F♭♭4")
  (notes, name, hertz) = each((19, "F4", "350.3"), (31, "E♯4", "342.1"))
  tab.click("{notes} notes")
  if each(false, true) { tab.type("Notes in the octave", "13") }
  tab.click("Up a half step")
  expect listed(tab) == name and heard() == hertz
}

test "with no twin the arrow is disabled and its key says why, until a tuning has one" {
  tab = open_holding("F♭♭4")
  tab.click("53 notes")
  expect tab.is_disabled("Up a half step")
  tab.press("down")
  expect listed(tab) == "F♭♭4" and heard() == "306.1" and not tab.is_visible(respelled)
  expect tab.is_visible(chord_is_stuck)
  tab.click("12 notes")
  expect tab.is_enabled("Up a half step")
}

test "with 31 notes, Barbershop sticks in the middle of the keyboard, as the README says" {
  (arrow, presses) = each(("Up a half step", 3), ("Down a half step", 1))
  tab = open_tab("/")
  for button in ["31 notes", "Barbershop"] { tab.click(button) }
  for _ in 0..presses { tab.click(arrow) }
  expect tab.is_disabled(arrow)
}

test "a whole step goes to a twin too" {
  tab = open_holding("E♯♯4")
  tab.click("Up a whole step")
  expect listed(tab) == "G♯4" and heard() == "415.3"
}

test "there's no twin above the top of the keyboard" {
  expect open_holding("G5").is_disabled("Up a whole step")
}

test "neither a drag nor a ready-made chord goes to twins" {
  tab = open_holding("F♭♭4 A♭♭4")
  expect tab.is_disabled("Minor")
  point_at_tile(tab, "A♭♭4")
  tab.pointer_down()
  point_at_tile(tab, "G♭♭4")
  tab.pointer_up()
  expect listed(tab) == "F♭♭4 A♭♭4" and tab.is_enabled("Down a whole step")
}
