import test_tabs { BoundingBox, css, open_tab, wait }
import ./helpers { FakeSpeaker, is_inside, laptop, listed, open_phone, phone, respelled }
import ./speaker { Speaker }

with test_tabs, Speaker = FakeSpeaker {}

test "the word about spelling is in view, and doesn't shift the tiles" {
  set_time_limit(120s)
  screen = each(laptop, phone)
  tab = open_tab("/")
  tab.resize(screen.width.to_int_clamped(), screen.height.to_int_clamped())
  tab.click("Major")
  for _ in 0..3 { tab.click("Up a half step") }
  before = tab.bounding_box(css("#field"))
  tab.click("Up a half step")
  wait(500ms)
  expect tab.is_visible(respelled) and is_inside(tab.bounding_box(css(".toast")), screen)
  expect tab.bounding_box(css("#field")) == before
}

test "on a small phone, the word about spelling leaves the arrows at its foot in sight, to be pressed" {
  set_time_limit(120s)
  (width, height) = each((375, 667), (360, 740))
  screen = BoundingBox { x: 0.0, y: 0.0, width: F64(width), height: F64(height) }
  tab = open_phone("/", width: width, height: height)
  tab.fire_event("Major", "click")
  row = tab.bounding_box(css(".moves"))
  tab.scroll_by(css(".remarks"), 0.0, row.y + row.height + 30.0 - screen.height)
  for _ in 0..4 { tab.tap("Up a half step") }
  wait(500ms)
  expect listed(tab) == "E4 G♯4 B4" and tab.is_visible(respelled)
  notice = tab.bounding_box(css(".toast"))
  arrows = tab.bounding_boxes(css(".moves button"))
  expect is_inside(notice, screen) and arrows.size == 4
  expect arrows.all(arrow => is_inside(arrow, screen) and not arrow.overlaps(notice))
  tab.tap("Up a whole step")
  expect listed(tab) == "F♯4 A♯4 C♯5"
}
