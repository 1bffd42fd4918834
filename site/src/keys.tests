import test_tabs { css, in_row, open_tab, role, wait }
import ./helpers {
  FakeSpeaker, chord_is_stuck, heard, is_holding, kept, let_page_rest, listed, lit, point_at_tile,
  short_link, tuning_shown,
}
import ./speaker { Speaker }

with test_tabs, Speaker = FakeSpeaker {}

test "keys play a chord, which can be retuned while they're down" {
  tab = open_tab("/")
  for key in ["w", "r", "g"] { tab.key_down(key) }
  expect heard() == "261.6 329.6 392.0"
  tab.press("]")
  tab.press("]")
  expect heard() == "261.6 325.6 390.8"
  tab.press("[")
  expect tuning_shown(tab) == "17"
  for key in ["w", "r", "g"] { tab.key_up(key) }
  expect heard() == ""
}

test "space catches the keys that are down, and neither kind of key acts again as it repeats" {
  tab = open_tab("/")
  tab.key_down("w")
  tab.key_down("space")
  tab.key_repeat("space")
  tab.key_up("space")
  tab.key_repeat("w")
  tab.key_up("w")
  expect lit(tab) == "C4"
  tab.press("escape")
  expect heard() == ""
}

test "space is still Hold after a click, but presses a button that was reached by keys" {
  tab = open_tab("/")
  tab.click("19 notes")
  tab.press("space")
  expect is_holding(tab)
  tab.press_in("31 notes", "space")
  expect is_holding(tab)
  expect tuning_shown(tab) == "31"
}

test "space is still Hold after a tap on a touch screen" {
  tab = open_tab("/")
  tab.tap("19 notes")
  tab.press("space")
  expect is_holding(tab)
}

test "whatever was last clicked or tapped, space turns Hold on or off" {
  set_time_limit(120s)
  tab = open_tab("/")
  is_tap = each(false, true)
  for target in [
    "More notes", "Notes in the octave", "Hold", "Major", "Reed", "Volume", "Fifth 3:2",
    "A third settles", css(".tile[aria-label='A4']"),
  ] {
    // This scrolls to it.
    tab.hover(target)
    let_page_rest()
    if is_tap { tab.tap(target) } else { tab.click(target) }
    before = is_holding(tab)
    tab.press("space")
    expect is_holding(tab) != before
    expect tab.count(css("button:focus")) == 0
  }
}

test "the arrows move a held chord, and say when it has reached the edge" {
  tab = open_tab("/")
  tab.click("Major")
  for key in ["right", "down", "down"] { tab.press(key) }
  expect lit(tab) == "F♭ A♭ C♭"
  tab.press("left")
  tab.press("up")
  expect lit(tab) == "D♭ F A♭"
  tab.click("53 notes")
  for _ in 0..3 { tab.press("down") }
  expect lit(tab) == "F♭♭ A♭♭ C♭♭"
  expect tab.is_visible(chord_is_stuck)
}

test "an arrow key neither moves nor stops a progression, and has nothing to say" {
  tab = open_tab(short_link)
  tab.click("Play")
  tab.press("right")
  wait(1.5s)
  expect kept(tab) == ["D4", "E4"] and listed(tab) == "E4" and tab.count(css(".toast")) == 0
}

test "the arrows belong to the slider while it has the focus" {
  tab = open_tab("/")
  tab.click("Major")
  tab.press_in("Notes in the octave", "right")
  expect lit(tab) == "C4 E G" and tab.value("Notes in the octave") == "13"
}

test "the browser's own shortcuts play nothing" {
  tab = open_tab("/")
  tab.click("Hold")
  tab.press("ctrl+c")
  expect heard() == ""
}

test "a key that's down when the tab is left doesn't go on sounding" {
  tab = open_tab("/")
  tab.key_down("h")
  expect heard() == "440.0"
  tab.hide()
  expect heard() == ""
}

test "Command lifts the keys that are down, since a Mac wouldn't report them" {
  tab = open_tab("/")
  tab.key_down("h")
  tab.press("meta+c")
  expect heard() == ""
}

test "Command lifts a key's note, and not the mouse's" {
  tab = open_tab("/")
  point_at_tile(tab, "A4")
  tab.pointer_down()
  tab.key_down("w")
  expect heard() == "261.6 440.0"
  tab.press("meta")
  expect heard() == "440.0"
  tab.pointer_up()
  expect heard() == ""
}

test "one Escape silences while a tooltip is showing, and closes that too" {
  tab = open_tab("/")
  tab.click("Major")
  tab.hover("Up a whole step")
  wait(1s)
  expect tab.is_visible(role(:tooltip))
  tab.press("escape")
  expect heard() == "" and not tab.is_visible(role(:tooltip))
}

test "one Escape silences, wherever the pointer or the focus is and whatever else is held down" {
  set_time_limit(120s)
  tab = open_tab("/")
  escape = each("escape", "shift+escape", "ctrl+escape", "alt+escape", "meta+escape")
  for target in Move.all.map(move => role(:button, move.title)) + [
    "A third settles", "19 notes", "Notes in the octave", css("#field"), "Hold", "Volume",
    "Fifth 3:2", in_row("31", "E +0.8"),
  ] {
    for is_focused in [false, true] {
      tab.click("Major")

      // A tooltip shows for the focus only if a key was used last.
      tab.press("tab")
      if is_focused { tab.focus(target) } else { tab.hover(target) }
      wait(1s)
      expect tab.is_visible(role(:tooltip)) == (tab.attribute(target, "data-tip") is not none)
      expect heard() != ""
      tab.press(escape)
      expect heard() == ""
    }
  }
}
