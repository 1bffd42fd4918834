import test_tabs { css, open_tab }
import ./helpers { FakeSpeaker, heard, is_holding, lit, touch_tile }
import ./speaker { Speaker }

with test_tabs, Speaker = FakeSpeaker {}

test "a spare finger lays a ready-made chord on the note that another is playing" {
  tab = open_tab("/")
  touch_tile(tab, "D4", 1)
  tab.finger_down("Minor", 10.0, 10.0, finger: 2)
  tab.finger_up(finger: 2)
  expect lit(tab) == "D F A"
}

test "a spare finger that slides off a button doesn't press it" {
  tab = open_tab("/")
  touch_tile(tab, "D4", 1)
  tab.finger_down("Hold", 10.0, 10.0, finger: 2)
  tab.finger_move("Hold", -80.0, 10.0, finger: 2)
  tab.finger_up(finger: 2)
  expect not is_holding(tab)
}

// Presses every button above the table, and one row of it, while a finger rests on a star. It
// returns what's heard and what's chosen after each.
fn press_every_button(is_by_finger: Bool) -> List<Text> {
  // Each run has a browser of its own, so as not to find what the other has saved.
  tab = open_tab("/", browser: if is_by_finger { "fingers" } else { "mouse" })
  tab.resize(1280, 1100)
  page = css(".page")
  boxes = tab.bounding_boxes(css("button:not(table *)")) + tab.bounding_boxes(css(".entry"))[..4]
  expect boxes.size >= 34
  touch_tile(tab, "D4", 1)
  var results = List<Text>()
  for box in boxes {
    (x, y) = (box.x + box.width / 2.0, box.y + box.height / 2.0)
    if is_by_finger {
      tab.finger_down(page, x, y, finger: 2)
      tab.finger_up(finger: 2)
    } else {
      tab.point_at(page, x, y)
      tab.pointer_down()
      tab.pointer_up()
    }

    results.push("{heard()}: {tab.texts(css("button[aria-pressed=true]")).join(", ")}")
  }

  tab.close()
  results
}

test "every button does for a spare finger just what it does for a mouse" {
  set_time_limit(120s)
  expect press_every_button(true) == press_every_button(false)
}

test "a spare finger's tap counts once, even if the browser sends a click for it" {
  tab = open_tab("/")
  touch_tile(tab, "D4", 1)
  tab.finger_down("Hold", 10.0, 10.0, finger: 2)
  tab.finger_up(finger: 1)
  tab.finger_up(finger: 2)
  expect is_holding(tab)
  tab.fire_event("Hold", "click")
  expect is_holding(tab)
}
