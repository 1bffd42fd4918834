import test_tabs { BrowserTab, css, open_tab, wait }
import ./helpers {
  FakeSpeaker, heard, is_holding, kept, kept_chord, listed, lit, touch_tile, tuning_shown,
}
import ./speaker { Speaker }

with test_tabs, Speaker = FakeSpeaker {}

test "a spare finger lays a ready-made chord on the note that another is playing" {
  tab = open_tab("/")
  touch_tile(tab, "D4", 1)
  tab.finger_down("Minor", 10.0, 10.0, finger: 2)
  tab.finger_up(finger: 2)
  expect lit(tab) == "D F A"
}

test "a spare finger that slides off a button doesn't press it" {
  tab = open_tab("/")
  touch_tile(tab, "D4", 1)
  tab.finger_down("Hold", 10.0, 10.0, finger: 2)
  tab.finger_move("Hold", -80.0, 10.0, finger: 2)
  tab.finger_up(finger: 2)
  expect not is_holding(tab)
}

// Presses every button above the table, and one row of it, while a finger rests on a star. It
// returns what's heard and what's chosen after each.
fn press_every_button(is_by_finger: Bool) -> List<Text> {
  // Each run has a browser of its own, so as not to find what the other has saved.
  tab = open_tab("/", browser: if is_by_finger { "fingers" } else { "mouse" })
  tab.resize(1280, 1100)
  page = css(".page")
  boxes = tab.bounding_boxes(css("button:not(table *)")) + tab.bounding_boxes(css(".entry"))[..4]
  expect boxes.size >= 34
  touch_tile(tab, "D4", 1)
  var results = List<Text>()
  for box in boxes {
    (x, y) = (box.x + box.width / 2.0, box.y + box.height / 2.0)
    if is_by_finger {
      tab.finger_down(page, x, y, finger: 2)
      tab.finger_up(finger: 2)
    } else {
      tab.point_at(page, x, y)
      tab.pointer_down()
      tab.pointer_up()
    }

    results.push("{heard()}: {tab.texts(css("button[aria-pressed=true]")).join(", ")}")
  }

  tab.close()
  results
}

test "every button does for a spare finger just what it does for a mouse" {
  set_time_limit(120s)
  expect press_every_button(true) == press_every_button(false)
}

test "a spare finger's tap counts once, even if the browser sends a click for it" {
  tab = open_tab("/")
  touch_tile(tab, "D4", 1)
  tab.finger_down("Hold", 10.0, 10.0, finger: 2)
  tab.finger_up(finger: 1)
  tab.finger_up(finger: 2)
  expect is_holding(tab)
  tab.fire_event("Hold", "click")
  expect is_holding(tab)
}

test "a tap that does bring a click counts once" {
  tab = open_tab("/")
  tab.key_down("w")
  tab.tap("Hold")
  tab.key_up("w")
  expect lit(tab) == "C4"
  tab.tap("Hold")
  expect lit(tab) == ""
}

test "an arrow that reaches the edge keeps her place, and more presses leave the chord held" {
  tab = open_tab("/")
  tab.click("Major")
  tab.focus("Up a whole step")
  for press in 1..=8 {
    tab.press("space")
    if press >= 6 { expect listed(tab) == "B♯4 D♯♯5 F♯♯5" }
  }

  expect tab.is_disabled("Up a whole step") and tab.is_focused("Up a whole step")
  tab.press("tab")
  expect tab.is_focused("Silence")
}

test "Keep keeps her place between one chord and the next" {
  tab = open_tab("/")
  tab.key_down("w")
  tab.press_in("Keep", "enter")
  tab.key_up("w")
  expect tab.is_disabled("Keep")
  tab.key_down("e")
  tab.press("enter")
  expect kept(tab) == ["C4", "D4"]
}

fn music(tab: BrowserTab) -> (Text, List<Text>, Text, Bool) {
  (heard(), kept(tab), tuning_shown(tab), is_holding(tab))
}

// This goes by Tab, so it reaches every button down to the settings, including any that's added.
test "whichever button she works by keys, she keeps her place, and a dead one does nothing" {
  set_time_limit(180s)
  key = each("space", "enter")
  tab = open_tab("/?chords=C4.E4-D4-E4&pace=2&notes=17")
  tab.focus("Fewer notes")
  var dead = List<Text>()
  while not tab.is_focused("Make it mine") {
    if tab.count(css("button:focus")) == 1 and not tab.is_focused("Hold") {
      // These leave a chord held and another chosen, and don't move the focus.
      for target in [kept_chord(2)[..], "Major"] {
        if tab.count(target) == 1 { tab.fire_event(target, "click") }
      }

      name = tab.name_of(css(":focus"))
      for _ in 0..(if name.ends_with("a whole step") { 8 } else { 2 }) {
        (was_dead, before) = (tab.is_disabled(css(":focus")), music(tab))
        tab.press(key)
        expect tab.count(css("button:focus")) == 1
        if was_dead {
          expect music(tab) == before and tab.name_of(css(":focus")) == name
          if not dead.has(name) { dead.push(name) }
        }
      }
    }

    tab.press("tab")
  }

  expect dead.join(", ")
    == "Fewer notes, Down a whole step, Up a whole step, Silence, Earlier, Later, Remove, Clear"
}

test "a button that goes away under her keys keeps her place too" {
  tab = open_tab("/")
  for button in ["Minor", "Keep"] { tab.click(button) }
  tab.visit("/?chords=D4&pace=2&notes=12")
  tab.click("Major")
  if each(false, true) {
    tab.focus("Back to mine")
  } else {
    tab.press_in("Make it mine", "space")
    tab.focus("Replace mine")
  }

  top = tab.bounding_box(css(".page")).y
  for key in ["space", "space", "enter"] { tab.press(key) }
  wait(1s)
  expect not tab.is_visible("Shared with you.") and lit(tab) == "C4 E G"
  expect tab.bounding_box(css(".page")).y == top
  tab.press("tab")
  expect tab.is_focused("Step")
}

test "after a click the space bar is Hold, even if the button is dead or goes dead" {
  tab = open_tab("/")
  tab.resize(1280, 1100)
  tab.click("Major")
  tab.click("Silence")
  tab.press("space")
  expect not is_holding(tab)
  for target in ["Silence", "Keep", css(".tally")] {
    tab.click("Major")
    tab.press_in("Silence", "space")
    (box, page) = (tab.bounding_box(target), tab.bounding_box(css(".page")))
    tab.point_at(css(".page"), box.x - page.x + 10.0, box.y - page.y + 10.0)
    tab.pointer_down()
    tab.pointer_up()
    tab.press("space")
    expect not is_holding(tab)
  }
}
