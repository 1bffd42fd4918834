import test_tabs { BoundingBox, BrowserTab, css, open_tab, wait }
import ./helpers {
  FakeSpeaker, chord_is_stuck, is_inside, kept, kept_chord, laptop, listed, open_phone, phone,
  progression_is_stuck, respelled,
}
import ./speaker { Speaker }

with test_tabs, Speaker = FakeSpeaker {}

test "the word about spelling is in view, and doesn't shift the tiles" {
  set_time_limit(120s)
  screen = each(laptop, phone)
  tab = open_tab("/")
  tab.resize(screen.width.to_int_clamped(), screen.height.to_int_clamped())
  tab.click("Major")
  for _ in 0..3 { tab.click("Up a half step") }
  before = tab.bounding_box(css("#field"))
  tab.click("Up a half step")
  wait(500ms)
  expect tab.is_visible(respelled) and is_inside(tab.bounding_box(css(".toast")), screen)
  expect tab.bounding_box(css("#field")) == before
}

test "on a small phone, the word about spelling leaves the arrows at its foot in sight, to be pressed" {
  set_time_limit(120s)
  (width, height) = each((375, 667), (360, 740))
  screen = BoundingBox { x: 0.0, y: 0.0, width: F64(width), height: F64(height) }
  tab = open_phone("/", width: width, height: height)
  tab.fire_event("Major", "click")
  row = tab.bounding_box(css(".moves"))
  tab.scroll_by(css(".remarks"), 0.0, row.y + row.height + 30.0 - screen.height)
  for _ in 0..4 { tab.tap("Up a half step") }
  wait(500ms)
  expect listed(tab) == "E4 G♯4 B4" and tab.is_visible(respelled)
  notice = tab.bounding_box(css(".toast"))
  arrows = tab.bounding_boxes(css(".moves button"))
  expect is_inside(notice, screen) and arrows.size == 4
  expect arrows.all(arrow => is_inside(arrow, screen) and not arrow.overlaps(notice))
  tab.tap("Up a whole step")
  expect listed(tab) == "F♯4 A♯4 C♯5"
}

fn notices(tab: BrowserTab) -> List<Text> { tab.texts(css(".toast")) }

fn expect_notice_for(tab: BrowserTab, words: Text, duration: Duration) {
  wait(duration - 100ms)
  expect notices(tab) == [words]
  wait(200ms)
  expect notices(tab) == []
}

test "a new notice replaces the last, and the word about spelling goes after 3 seconds" {
  set_time_limit(120s)
  tab = open_tab("/")
  for button in ["Major", "Keep", "53 notes"] { tab.click(button) }
  for _ in 0..4 { tab.click("Progression up a half step") }
  expect kept(tab) == ["F♭♭4 A♭♭4 C♭♭5"] and notices(tab) == [progression_is_stuck]
  wait(1s)
  for button in ["12 notes", "Progression up a half step"] { tab.click(button) }
  expect kept(tab) == ["E4 G♯4 B4"]
  expect_notice_for(tab, respelled, 3s)
}

test "a stuck chord's notice lasts 2 seconds, and a stuck progression's lasts 5" {
  set_time_limit(120s)
  tab = open_tab("/?chords=G5&pace=2&notes=12")
  tab.click(kept_chord(1))
  tab.press("right")
  expect_notice_for(tab, chord_is_stuck, 2s)
  tab.click("Progression up a whole step")
  expect_notice_for(tab, progression_is_stuck, 5s)
}
