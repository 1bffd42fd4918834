// A page test's page can't coast, so here the wheel moves it just as a finger lands.
// test/coasting.py has real flicks.
import random
import test_tabs { BrowserTab, css, wait }
import ./helpers {
  FakeSpeaker, chart, heard, kept_chord, let_page_rest, listed, low_high, open_phone, point_at_tile,
  touch_tile, tuning_shown,
}
import ./speaker { Speaker }

with test_tabs, Speaker = FakeSpeaker {}

const whole_page = css(".page")

// In pixels from the top of the page.
const below_the_tiles = 735.0

// Turns the wheel where nothing else scrolls, until this height of the page is near the screen's
// middle. The last move is down if `is_down`.
fn move_to(tab: BrowserTab, y: F64, is_down: Bool = true) {
  last_move = if is_down { 20.0 } else { -20.0 }
  for goal in [max(y - 400.0, 40.0) - last_move, max(y - 400.0, 40.0)] {
    tab.scroll_by(css(".remarks"), 0.0, 0.0)
    tab.scroll_by(css(".remarks"), 0.0, goal + tab.bounding_box(whole_page).y)
  }
}

// All that she hears, what a demonstration says, and where the sliders and the keyboard are.
fn state(tab: BrowserTab) -> Text {
  shown = [listed(tab)] + tab.texts(css(".remark em, .kept, button[aria-pressed=true]"))
  sliders = [chart[..], low_high, "Volume"].map(slider => tab.value(slider))
  "{Speaker.play.calls.size} {(shown + sliders).join(", ")} {tab.bounding_box(css("#field")).x}"
}

// What a finger does once it has landed, before it lifts. Another finger may come and go.
type Sequel = nothing | rests | slides | swipes | is_joined

// It lands in turn on a star, a slider and a button. The browser itself drops a lone tap on a
// button, but only in a real coast, so there it always has company.
test "no finger that lands on a moving page changes what she hears, wherever it lands or goes" {
  set_time_limit(180s)
  tab = open_phone("/?chords=C4.F4.A4-B3.D4.G4&pace=1&notes=12")
  (opening, seed) = each(("Major", 1), ("A third settles", 2), ("Organ", 3))
  tab.fire_event(opening, "click")
  before = state(tab)
  var dice = random.new(seed)
  for turn in 0..15 {
    kind = [".tile", "input", "button:not(table *)"][turn % 3]
    boxes = tab.bounding_boxes(css(kind)).filter(box => box.x > 0.0 and box.x + box.width < 390.0)
    box = boxes[dice.below(boxes.size)]
    x = box.x + box.width * (0.1 + 0.8 * dice.float())
    y = box.y + box.height / 2.0 - tab.bounding_box(whole_page).y
    sequel: Sequel = if turn % 3 == 2 { :is_joined } else { Sequel.all[turn / 3] }
    move_to(tab, y, is_down: dice.below(2) == 0)
    tab.finger_down(whole_page, x, y)
    expect state(tab) == before
    if sequel != :nothing { wait(Duration.from_ms(dice.below(250))) }
    match sequel {
      :nothing | :rests => {}
      :slides => tab.finger_move(whole_page, x + (if x < 195.0 { 80.0 } else { -80.0 }), y)
      :swipes => tab.finger_move(whole_page, x, y + 80.0)
      :is_joined => {
        tab.finger_down(whole_page, 4.0, max(y, below_the_tiles), finger: 2)
        tab.finger_up(finger: 2)
      }
    }

    tab.finger_up()
    expect state(tab) == before
  }
}

test "a quarter of a second after the page stops, a new finger plays at once, beside the one that stopped it" {
  tab = open_phone("/")
  move_to(tab, 500.0, is_down: each(true, false))
  touch_tile(tab, "E4", 1)
  wait(250ms)  // This is the very limit that's being tested, so it isn't `let_page_rest`.
  touch_tile(tab, "A4", 2)
  expect heard() == "440.0"
  tab.finger_down(chart, tab.bounding_box(chart).width - 1.0, 12.0, finger: 3)
  tab.finger_up(finger: 3)
  tab.finger_down("Hold", 10.0, 10.0, finger: 3)
  tab.finger_up(finger: 3)
  tab.finger_up(finger: 2)
  tab.finger_up(finger: 1)
  expect tuning_shown(tab) == "72" and listed(tab) == "A4"
}

test "every touch sounds as the strip scrolls to follow the loop, and as the keyboard slides" {
  set_time_limit(120s)
  tab = open_phone("/")
  for button in ["Major"] + List.filled(16, "Keep") + ["1 second", "Play"] { tab.click(button) }
  move_to(tab, 700.0)
  wait(20ms)
  var places = Set<Int>()
  for beat in 1..=16 {
    wait(1s)
    expect tab.attribute(kept_chord(beat % 16 + 1), "aria-current") == "true"
    places.add(tab.bounding_box(kept_chord(1)).x.to_int_clamped())
    tab.type(low_high, "{55 + beat}")
    touch_tile(tab, "A4", 1)
    expect tab.bounding_box(whole_page).y == -300.0 and heard() == "261.6 329.6 392.0 440.0"
    tab.finger_up()
  }

  expect places.size > 10
}

test "the mouse and the keys work just as the page moves" {
  tab = open_phone("/")
  move_to(tab, 500.0)
  point_at_tile(tab, "A4")
  tab.pointer_down()
  tab.key_down("w")
  expect heard() == "261.6 440.0"
  tab.pointer_up()
  move_to(tab, 500.0, is_down: false)
  tab.point_at(chart, tab.bounding_box(chart).width - 1.0, 12.0)
  tab.pointer_down()
  expect tab.value(chart) == "72"
}

test "a key or the mouse works a slider under a finger that's scrolling or stopping the page, and that finger still can't" {
  tab = open_phone("/")
  tab.focus(chart)
  move_to(tab, 500.0)
  is_braking = each(true, false)
  if not is_braking { let_page_rest() }
  tab.finger_down(chart, 100.0, 12.0)
  if not is_braking { tab.finger_move(chart, 100.0, 42.0) }
  is_key = each(true, false)
  if is_key {
    tab.press("end")
  } else {
    tab.point_at(chart, tab.bounding_box(chart).width - 1.0, 12.0)
    tab.pointer_down()
    tab.pointer_up()
  }

  expect tab.value(chart) == "72"
  tab.finger_move(chart, 20.0, 12.0)
  tab.finger_up()
  expect tab.value(chart) == "72"
}
