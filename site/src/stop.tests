import test_tabs { open_tab }
import ./helpers { FakeSpeaker, lit, touch_tile }
import ./speaker { Speaker }

with test_tabs, Speaker = FakeSpeaker {}

test "a spare finger lays a ready-made chord on the note that another is playing" {
  tab = open_tab("/")
  touch_tile(tab, "D4", 1)
  tab.finger_down("Minor", 10.0, 10.0, finger: 2)
  tab.finger_up(finger: 2)
  expect lit(tab) == "D F A"
}

test "a spare finger that slides off a button doesn't press it" {
  tab = open_tab("/")
  touch_tile(tab, "D4", 1)
  tab.finger_down("Hold", 10.0, 10.0, finger: 2)
  tab.finger_move("Hold", -80.0, 10.0, finger: 2)
  tab.finger_up(finger: 2)
  expect tab.attribute("Hold", "aria-pressed") == "false"
}
