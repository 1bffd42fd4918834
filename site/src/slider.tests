import random
import test_tabs { BoundingBox, BrowserTab, css, wait }
import ./helpers {
  FakeSpeaker, chart, let_page_rest, listed, low_high, open_phone, touch_tile, tuning_shown,
}
import ./speaker { Speaker }

with test_tabs, Speaker = FakeSpeaker {}

// Scrolls a control to the middle of a phone's screen, lets the page rest, and returns where it is.
fn centered(tab: BrowserTab, target: Str) -> BoundingBox {
  tab.scroll_by(target, 0.0, 0.0)
  tab.scroll_by(target, 0.0, tab.bounding_box(target).y - 420.0)
  let_page_rest()
  tab.bounding_box(target)
}

// What a demonstration says, the tuning, the three sliders' values and where the keyboard is.
fn controls(tab: BrowserTab) -> Text {
  values = [chart[..], low_high, "Volume"].map(slider => tab.value(slider))
  left = tab.bounding_box(css("#field")).x.round()
  ([tuning_shown(tab)] + tab.texts(css(".remark em")) + values).join(", ") + ", {left}"
}

test "on a phone, a swipe up from a slider only scrolls, and a tap still chooses" {
  set_time_limit(120s)
  tab = open_phone("/")
  tab.tap("Sharps leave flats")
  before = controls(tab)
  expect before == "12, With 12 notes, C♯ and D♭ are two names for one pitch., 12, 62, 80, -242"
  for (slider, across) in [(chart[..], 0.5), ("Volume", 0.02), ("Volume", 0.98), (low_high, 0.1)] {
    box = centered(tab, slider)
    (x, y) = (box.width * across, box.height / 2.0)
    tab.finger_down(slider, x, y)
    expect controls(tab) == before
    tab.finger_move(slider, x, y - 120.0)
    expect controls(tab) == before
    tab.finger_up()
    expect controls(tab) == before and tab.bounding_box(slider).y < box.y - 80.0
  }

  wait(5s)
  expect tuning_shown(tab) == "31"
  _ = centered(tab, chart)
  tab.tap(chart)
  expect ["37", "38", "39"].has(tab.value(chart)) and tab.count(css(".remark em")) == 0
}

// Every other swipe starts on a slider, and the rest start on a button. With a finger resting on
// the keyboard the browser doesn't scroll, so the page has to tell a swipe by itself.
test "no swipe up or down changes what she hears, from any control, at any slant or with any finger" {
  set_time_limit(180s)
  tab = open_phone("/", height: 1700)
  is_spare = each(false, true)
  if is_spare { tab.finger_down(css(".window"), 200.0, 180.0, finger: 2) }
  var dice = random.new(1)
  for turn in 0..30 {
    tab.scroll_by(css(".remarks"), 0.0, -1000.0)
    let_page_rest()

    // The scene starts over, so that it lasts for the swipe.
    for button in ["Major", "A third settles"] { tab.fire_event(button, "click") }
    (before, plays) = (controls(tab), Speaker.play.calls.size)
    boxes = tab.bounding_boxes(css(if turn % 2 == 0 { "input" } else { "button:not(table *)" }))
    box = boxes[dice.below(boxes.size)]
    x = box.x + box.width * (0.05 + 0.9 * dice.float())
    y = box.y + box.height / 2.0
    slant = dice.float() * (if x < 195.0 { 60.0 } else { -60.0 })
    rise = if y < 100.0 or dice.below(2) == 0 { 90.0 } else { -90.0 }
    tab.finger_down(css(".page"), x, y)

    // A finger wobbles as it lands.
    tab.finger_move(css(".page"), x + 4.0, y)
    tab.finger_move(css(".page"), x + slant, y + rise)
    tab.finger_up()
    expect controls(tab) == before and Speaker.play.calls.size == plays
  }
}

test "a tap or a sideways drag works each slider, with a lone finger or a spare one" {
  set_time_limit(120s)
  tab = open_phone("/", height: 1700)
  if each(false, true) { tab.finger_down(css(".remarks"), 20.0, 20.0, finger: 2) }
  for (slider, middle, lowest) in [(chart[..], 38, "5"), (low_high, 50, "0"), ("Volume", 50, "0")] {
    x = tab.bounding_box(slider).width / 2.0
    tab.finger_down(slider, x, 12.0)
    tab.finger_up()
    expect ((tab.value(slider).to_int() else panic("it's a number")) - middle).abs() <= 1
    tab.finger_down(slider, x, 12.0)
    tab.finger_move(slider, 1.0, 22.0)
    expect tab.value(slider) == lowest
    tab.finger_up()
  }

  expect tab.bounding_box(css("#field")).x == 0.0 and Speaker.play.calls.last()?.args.volume == 0.0
}

test "a spare finger retunes from the chart, but Low–High waits for the tiles to be let go" {
  tab = open_phone("/")
  touch_tile(tab, "E4", 2)
  for slider in [chart[..], low_high] {
    tab.finger_down(slider, 50.0, 12.0)
    tab.finger_move(slider, 200.0, 12.0)
    tab.finger_up()
  }

  expect controls(tab) == "72, 72, 62, 80, -242" and listed(tab) == "E4"
}

test "a tap on the dot that's chosen ends a demonstration, and the keys work after a swipe" {
  tab = open_phone("/")
  tab.tap("Sharps leave flats")
  dot = tab.bounding_box(css(".current i")).x + 4.0 - tab.bounding_box(chart).x
  tab.finger_down(chart, dot + 2.0, 20.0)
  tab.finger_up()
  expect controls(tab) == "12, 12, 62, 80, -242"
  tab.finger_down(chart, 90.0, 20.0)
  tab.finger_move(chart, 90.0, -100.0)
  tab.finger_up()
  tab.press_in(chart, "right")
  expect tab.value(chart) == "13"
}
