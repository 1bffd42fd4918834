import test_tabs { BrowserTab, css, in_row, open_tab, role, wait }
import ./helpers {
  FakeSpeaker, heard, is_holding, kept, kept_chord, let_page_rest, listed, lit, point_at_tile,
  tuning_shown,
}
import ./speaker { Speaker }

with test_tabs, Speaker = FakeSpeaker {}

test "keys play a chord, which can be retuned while they're down" {
  tab = open_tab("/")
  for key in ["w", "r", "g"] { tab.key_down(key) }
  expect heard() == "261.6 329.6 392.0"
  tab.press("]")
  tab.press("]")
  expect heard() == "261.6 325.6 390.8"
  tab.press("[")
  expect tuning_shown(tab) == "17"
  for key in ["w", "r", "g"] { tab.key_up(key) }
  expect heard() == ""
}

test "space catches the keys that are down, and neither kind of key acts again as it repeats" {
  tab = open_tab("/")
  tab.key_down("w")
  tab.key_down("space")
  tab.key_repeat("space")
  tab.key_up("space")
  tab.key_repeat("w")
  tab.key_up("w")
  expect lit(tab) == "C4"
  tab.press("escape")
  expect heard() == ""
}

test "space is still Hold after a click, but presses a button that was reached by keys" {
  tab = open_tab("/")
  tab.click("19 notes")
  tab.press("space")
  expect is_holding(tab)
  tab.press_in("31 notes", "space")
  expect is_holding(tab)
  expect tuning_shown(tab) == "31"
}

test "space is still Hold after a tap on a touch screen" {
  tab = open_tab("/")
  tab.tap("19 notes")
  tab.press("space")
  expect is_holding(tab)
}

test "whatever was last clicked or tapped, space turns Hold on or off" {
  set_time_limit(120s)
  tab = open_tab("/")
  is_tap = each(false, true)
  for target in [
    "More notes", "Notes in the octave", "Hold", "Major", "Reed", "Volume", "Fifth 3:2",
    "A third settles", css(".tile[aria-label='A4']"),
  ] {
    // This scrolls to it.
    tab.hover(target)
    let_page_rest()
    if is_tap { tab.tap(target) } else { tab.click(target) }
    before = is_holding(tab)
    tab.press("space")
    expect is_holding(tab) != before
    expect tab.count(css("button:focus")) == 0
  }
}

test "the arrows move a held chord, and say when it has reached the edge" {
  tab = open_tab("/")
  tab.click("Major")
  for key in ["right", "down", "down"] { tab.press(key) }
  expect lit(tab) == "F♭ A♭ C♭"
  tab.press("left")
  tab.press("up")
  expect lit(tab) == "D♭ F A♭"
  tab.click("53 notes")
  for _ in 0..3 { tab.press("down") }
  expect lit(tab) == "F♭♭ A♭♭ C♭♭"
  expect tab.is_visible("That would take the chord off the keyboard.")
}

test "the arrows belong to the slider while it has the focus" {
  tab = open_tab("/")
  tab.click("Major")
  tab.press_in("Notes in the octave", "right")
  expect lit(tab) == "C4 E G" and tab.value("Notes in the octave") == "13"
}

test "the browser's own shortcuts play nothing" {
  tab = open_tab("/")
  tab.click("Hold")
  tab.press("ctrl+c")
  expect heard() == ""
}

test "a key that's down when the tab is left doesn't go on sounding" {
  tab = open_tab("/")
  tab.key_down("h")
  expect heard() == "440.0"
  tab.hide()
  expect heard() == ""
}

test "Command lifts the keys that are down, since a Mac wouldn't report them" {
  tab = open_tab("/")
  tab.key_down("h")
  tab.press("meta+c")
  expect heard() == ""
}

test "Command lifts a key's note, and not the mouse's" {
  tab = open_tab("/")
  point_at_tile(tab, "A4")
  tab.pointer_down()
  tab.key_down("w")
  expect heard() == "261.6 440.0"
  tab.press("meta")
  expect heard() == "440.0"
  tab.pointer_up()
  expect heard() == ""
}

test "one Escape silences while a tooltip is showing, and closes that too" {
  tab = open_tab("/")
  tab.click("Major")
  tab.hover("Up a whole step")
  wait(1s)
  expect tab.is_visible(role(:tooltip))
  tab.press("escape")
  expect heard() == "" and not tab.is_visible(role(:tooltip))
}

test "one Escape silences, wherever the pointer or the focus is and whatever else is held down" {
  set_time_limit(120s)
  tab = open_tab("/")
  escape = each("escape", "shift+escape", "ctrl+escape", "alt+escape", "meta+escape")
  for target in Move.all.map(move => role(:button, move.title)) + [
    "A third settles", "19 notes", "Notes in the octave", css("#field"), "Hold", "Volume",
    "Fifth 3:2", in_row("31", "E +0.8"),
  ] {
    for is_focused in [false, true] {
      tab.click("Major")

      // A tooltip shows for the focus only if a key was used last.
      tab.press("tab")
      if is_focused { tab.focus(target) } else { tab.hover(target) }
      wait(1s)
      expect tab.is_visible(role(:tooltip)) == (tab.attribute(target, "data-tip") is not none)
      expect heard() != ""
      tab.press(escape)
      expect heard() == ""
    }
  }
}

test "an arrow that reaches the edge keeps her place, and more presses leave the chord held" {
  tab = open_tab("/")
  tab.click("Major")
  tab.focus("Up a whole step")
  for press in 1..=8 {
    tab.press("space")
    if press >= 6 { expect listed(tab) == "B♯4 D♯♯5 F♯♯5" }
  }

  expect tab.is_disabled("Up a whole step") and tab.is_focused("Up a whole step")
  tab.press("tab")
  expect tab.is_focused("Silence")
}

test "Keep keeps her place between one chord and the next" {
  tab = open_tab("/")
  tab.key_down("w")
  tab.press_in("Keep", "enter")
  tab.key_up("w")
  expect tab.is_disabled("Keep")
  tab.key_down("e")
  tab.press("enter")
  expect kept(tab) == ["C4", "D4"]
}

fn music(tab: BrowserTab) -> (Text, List<Text>, Text, Bool) {
  (heard(), kept(tab), tuning_shown(tab), is_holding(tab))
}

// This goes by Tab, so it reaches every button down to the settings, including any that's added.
test "whichever button she works by keys, she keeps her place, and a dead one does nothing" {
  set_time_limit(180s)
  key = each("space", "enter")
  tab = open_tab("/?chords=C4.E4-D4-E4&pace=2&notes=17")
  tab.focus("Fewer notes")
  var dead = List<Text>()
  while not tab.is_focused("Make it mine") {
    if tab.count(css("button:focus")) == 1 and not tab.is_focused("Hold") {
      // These leave a chord held and another chosen, and don't move the focus.
      for target in [kept_chord(2)[..], "Major"] {
        if tab.count(target) == 1 { tab.fire_event(target, "click") }
      }

      name = tab.name_of(css(":focus"))
      for _ in 0..(if name.ends_with("a whole step") { 8 } else { 2 }) {
        (was_dead, before) = (tab.is_disabled(css(":focus")), music(tab))
        tab.press(key)
        expect tab.count(css("button:focus")) == 1
        if was_dead {
          expect music(tab) == before and tab.name_of(css(":focus")) == name
          if not dead.has(name) { dead.push(name) }
        }
      }
    }

    tab.press("tab")
  }

  expect dead.join(", ")
    == "Fewer notes, Down a whole step, Up a whole step, Silence, Earlier, Later, Remove, Clear"
}

test "a button that goes away under her keys keeps her place too" {
  tab = open_tab("/")
  for button in ["Minor", "Keep"] { tab.click(button) }
  tab.visit("/?chords=D4&pace=2&notes=12")
  tab.click("Major")
  if each(false, true) {
    tab.focus("Back to mine")
  } else {
    tab.press_in("Make it mine", "space")
    tab.focus("Replace mine")
  }

  top = tab.bounding_box(css(".page")).y
  for key in ["space", "space", "enter"] { tab.press(key) }
  wait(1s)
  expect not tab.is_visible("Shared with you.") and lit(tab) == "C4 E G"
  expect tab.bounding_box(css(".page")).y == top
  tab.press("tab")
  expect tab.is_focused("Step")
}

test "after a click the space bar is Hold, even if the button is dead or goes dead" {
  tab = open_tab("/")
  tab.resize(1280, 1100)
  tab.click("Major")
  tab.click("Silence")
  tab.press("space")
  expect not is_holding(tab)
  for target in ["Silence", "Keep", css(".tally")] {
    tab.click("Major")
    tab.press_in("Silence", "space")
    (box, page) = (tab.bounding_box(target), tab.bounding_box(css(".page")))
    tab.point_at(css(".page"), box.x - page.x + 10.0, box.y - page.y + 10.0)
    tab.pointer_down()
    tab.pointer_up()
    tab.press("space")
    expect not is_holding(tab)
  }
}

test "the space bar is Hold after a click answers a question that a key asked" {
  tab = open_tab("/")
  for button in ["Minor", "Keep"] { tab.click(button) }
  tab.visit("/?chords=D4&pace=2&notes=12")
  tab.press_in("Make it mine", "enter")
  tab.click(each("Cancel", "Replace mine"))
  tab.press("space")
  expect is_holding(tab)
}
