import random
import test_tabs { BoundingBox, BrowserTab, css, in_row, open_blank_tab, open_tab, wait }
import ./glazes { Glazing }
import ./tuning { Tuning }
import ./helpers {
  FakeSpeaker, chart, heard, kept, kept_chord, let_page_rest, listed, low_high, named, open_phone,
  part, respelled, touch_tile, tuning_shown,
}
import ./speaker { Speaker }

// It has 16 chords, which are too wide for the strip.
const full_link = "/?chords={List.filled(16, "Css4.Ess4.Gss4").join("-")}&pace=1&notes=12"

test "the page fits a phone, where a slider reaches the rest of the keyboard"
    with test_tabs, Speaker = FakeSpeaker {} {
  tab = open_tab("/")
  tab.resize(390, 844)
  expect not tab.overflows_horizontally(css("html"))
  tab.click("Hold")
  tab.type(low_high, "0")
  tab.tap(css(".tile[aria-label='C3']"))
  tab.type(low_high, "100")
  tab.tap(css(".tile[aria-label='G5']"))
  expect heard() == "130.8 784.0"
}

test "the page doesn't scroll sideways, even on the smallest phone" with test_tabs {
  tab = open_tab(each("/", full_link))
  for width in [320, 305, 360, 545, 641, 961, 1025] {
    tab.resize(width, 700)
    expect not tab.overflows_horizontally(css("html"))
  }
}

// These widths include the narrowest of each of the style sheets' layouts.
test "at any width, no tuning, chord or demonstration shifts the tiles or the table"
    with test_tabs, Speaker = FakeSpeaker {} {
  set_time_limit(180s)
  tab = open_tab("/")

  // It's tall enough that nothing scrolls.
  tab.resize(each(305, 360, 390, 545, 641, 700, 961, 1000, 1025, 1100, 1280), 3000)
  parts = css(".tuner, #field, .comparison")
  before = tab.bounding_boxes(parts)
  for notes in [13, 15, 16, 22, 24, 28, 31, 41, 53, 70] {
    tab.type(chart, "{notes}")
    expect tab.bounding_boxes(parts) == before
  }

  for button in ["Sharps leave flats", "A third settles", "One shape, any key", "Seventh"] {
    tab.click(button)
    expect tab.bounding_boxes(parts) == before
  }

  for key in ["1", "2", "z", "x"] { tab.press(key) }
  expect tab.bounding_boxes(parts) == before
}

test "a refusal doesn't shift the tiles on a small phone" with test_tabs {
  tab = open_tab("/")
  tab.resize(305, 900)
  before = tab.bounding_box(css("#field"))
  tab.type(chart, "16")
  expect tab.bounding_box(css("#field")) == before
}

test "an entry of the table stays under the pointer, to be pressed again" with test_tabs {
  tab = open_tab("/")
  tab.resize(1100, 1000)
  entry = in_row("12", "E +13.7")
  before = tab.bounding_box(entry)
  tab.click(entry)
  expect tab.bounding_box(entry) == before
}

test "with the real synthesizer, neither a short piece nor random use makes the page panic"
    with test_tabs {
  set_time_limit(180s)
  tab = open_tab("/")
  for button in ["Barbershop", "31 notes", "Flute", "Up a whole step", "Silence"] {
    tab.click(button)
  }

  tab.run_random_steps(60)
}

// Whether an element is painted in the bright glaze that the proved rule gives this tile in 19.
fn has_glaze(tab: BrowserTab, target: Str, name: Str) -> Bool {
  color = Glazing(Tuning(19)).of_tile(named(name)).bright
  style = tab.attribute(target, "style") else return false
  style.contains("rgb({color.red()}, {color.green()}, {color.blue()})")
}

test "a note has one color on its tile, on the wheel and in the list" with test_tabs {
  tab = open_tab("/")
  tab.click("19 notes")
  tab.click("Minor")
  expect has_glaze(tab, part("E♭4", "bright"), "E♭4")
  expect has_glaze(tab, css("[data-name='E♭'] circle"), "E♭4")
  expect has_glaze(tab, css(".swatch", text: "E♭4"), "E♭4")
}

fn is_inside(box: BoundingBox, frame: BoundingBox) -> Bool {
  frame.x <= box.x
    and box.x + box.width <= frame.x + frame.width
    and frame.y <= box.y
    and box.y + box.height <= frame.y + frame.height
}

fn is_in_strip(tab: BrowserTab, chord: Str) -> Bool {
  is_inside(tab.bounding_box(chord), tab.bounding_box(css("#strip")))
}

const laptop = BoundingBox { x: 0.0, y: 0.0, width: 1366.0, height: 768.0 }
const phone = BoundingBox { x: 0.0, y: 0.0, width: 390.0, height: 844.0 }

test "on a laptop, the tunings, the tiles and the progression stay in view as 16 chords are kept and played"
    with test_tabs, Speaker = FakeSpeaker {} {
  set_time_limit(120s)
  tab = open_tab("/")
  tab.resize(1366, 768)
  parts = css(".masthead, .tuner, #field, .chord-bar, #progression")
  before = tab.bounding_boxes(parts)
  expect before.size == 5 and before.all(box => is_inside(box, laptop))
  tab.click("Minor")
  for number in 1..=16 {
    tab.click("Keep")
    expect is_in_strip(tab, kept_chord(number)) and tab.bounding_boxes(parts) == before
  }

  expect not is_in_strip(tab, kept_chord(1))
  tab.click("Play")
  wait(1s)
  for beat in 0..17 {
    current = kept_chord(beat % 16 + 1)
    expect tab.attribute(current, "aria-current") == "true" and is_in_strip(tab, current)
    expect tab.bounding_boxes(parts) == before
    wait(2s)
  }
}

test "the chosen chord stays in sight as it's shifted" with test_tabs, Speaker = FakeSpeaker {} {
  tab = open_tab(full_link)
  tab.resize(390, 844)
  tab.click(kept_chord(1))
  for number in 2..=5 {
    tab.click("Later")
    expect is_in_strip(tab, kept_chord(number))
  }
}

test "on a phone, the tiles, the list and the strip are in view together, and playing scrolls nothing else"
    with test_tabs, Speaker = FakeSpeaker {} {
  set_time_limit(120s)
  tab = open_tab("/")
  tab.resize(390, 844)
  tab.click("Major")
  tab.scroll_by(css(".tuner"), 0.0, tab.bounding_box(css(".window")).y - 5.0)
  parts = css(".window, .readout li, .deck")
  before = tab.bounding_boxes(parts)
  expect before.size == 5 and before.all(box => is_inside(box, phone))
  for _ in 0..16 { tab.click("Keep") }
  tab.click("Play")
  expect kept(tab).size == 16 and tab.bounding_boxes(parts) == before
  expect not tab.overflows_horizontally(css("html"))

  // Now the strip is below the screen.
  tab.scroll_by(css(".chord-bar"), 0.0, -1000.0)
  tiles = tab.bounding_box(css(".window"))
  wait(19s)
  expect tab.bounding_box(css(".window")) == tiles
    and not is_inside(tab.bounding_box(css("#strip")), phone)
  expect is_in_strip(tab, kept_chord(10))
}

test "a link opens with its mark in view, which on a laptop takes no scrolling" with test_tabs {
  screen = each(laptop, phone)
  tab = open_blank_tab()
  tab.resize(screen.width.to_int_clamped(), screen.height.to_int_clamped())
  tab.visit(full_link)
  expect is_inside(tab.bounding_box(css(".shared")), screen)
  expect (tab.bounding_box(css(".page")).y == 0.0) == (screen == laptop)
}

test "the guide says what twins are" with test_tabs {
  expect open_tab("/").texts(css(".guide b")).has("Twins are stars with the very same pitch,")
}

test "the word about spelling is in view, and doesn't shift the tiles"
    with test_tabs, Speaker = FakeSpeaker {} {
  set_time_limit(120s)
  screen = each(laptop, phone)
  tab = open_tab("/")
  tab.resize(screen.width.to_int_clamped(), screen.height.to_int_clamped())
  tab.click("Major")
  for _ in 0..3 { tab.click("Up a half step") }
  before = tab.bounding_box(css("#field"))
  tab.click("Up a half step")
  wait(500ms)
  expect tab.is_visible(respelled) and is_inside(tab.bounding_box(css(".toast")), screen)
  expect tab.bounding_box(css("#field")) == before
}

// Scrolls a control to the middle of a phone's screen, lets the page rest, and returns where it is.
fn centered(tab: BrowserTab, target: Str) -> BoundingBox {
  tab.scroll_by(target, 0.0, 0.0)
  tab.scroll_by(target, 0.0, tab.bounding_box(target).y - 420.0)
  let_page_rest()
  tab.bounding_box(target)
}

// What a demonstration says, the tuning, the three sliders' values and where the keyboard is.
fn controls(tab: BrowserTab) -> Text {
  values = [chart[..], low_high, "Volume"].map(slider => tab.value(slider))
  left = tab.bounding_box(css("#field")).x.round()
  ([tuning_shown(tab)] + tab.texts(css(".remark em")) + values).join(", ") + ", {left}"
}

test "on a phone, a swipe up from a slider only scrolls, and a tap still chooses"
    with test_tabs, Speaker = FakeSpeaker {} {
  set_time_limit(120s)
  tab = open_phone("/")
  tab.tap("Sharps leave flats")
  before = controls(tab)
  expect before == "12, With 12 notes, C♯ and D♭ are two names for one pitch., 12, 62, 80, -242"
  for (slider, across) in [(chart[..], 0.5), ("Volume", 0.02), ("Volume", 0.98), (low_high, 0.1)] {
    box = centered(tab, slider)
    (x, y) = (box.width * across, box.height / 2.0)
    tab.finger_down(slider, x, y)
    expect controls(tab) == before
    tab.finger_move(slider, x, y - 120.0)
    expect controls(tab) == before
    tab.finger_up()
    expect controls(tab) == before and tab.bounding_box(slider).y < box.y - 80.0
  }

  wait(5s)
  expect tuning_shown(tab) == "31"
  _ = centered(tab, chart)
  tab.tap(chart)
  expect ["37", "38", "39"].has(tab.value(chart)) and tab.count(css(".remark em")) == 0
}

// Every other swipe starts on a slider, and the rest start on a button. With a finger resting on
// the keyboard the browser doesn't scroll, so the page has to tell a swipe by itself.
test "no swipe up or down changes what she hears, from any control, at any slant or with any finger"
    with test_tabs, Speaker = FakeSpeaker {} {
  set_time_limit(180s)
  tab = open_phone("/", height: 1700)
  is_spare = each(false, true)
  if is_spare { tab.finger_down(css(".window"), 200.0, 180.0, finger: 2) }
  var dice = random.new(1)
  for turn in 0..30 {
    tab.scroll_by(css(".remarks"), 0.0, -1000.0)
    let_page_rest()

    // The scene starts over, so that it lasts for the swipe.
    for button in ["Major", "A third settles"] { tab.fire_event(button, "click") }
    (before, plays) = (controls(tab), Speaker.play.calls.size)
    boxes = tab.bounding_boxes(css(if turn % 2 == 0 { "input" } else { "button:not(table *)" }))
    box = boxes[dice.below(boxes.size)]
    x = box.x + box.width * (0.05 + 0.9 * dice.float())
    y = box.y + box.height / 2.0
    slant = dice.float() * (if x < 195.0 { 60.0 } else { -60.0 })
    rise = if y < 100.0 or dice.below(2) == 0 { 90.0 } else { -90.0 }
    tab.finger_down(css(".page"), x, y)

    // A finger wobbles as it lands.
    tab.finger_move(css(".page"), x + 4.0, y)
    tab.finger_move(css(".page"), x + slant, y + rise)
    tab.finger_up()
    expect controls(tab) == before and Speaker.play.calls.size == plays
  }
}

test "a tap or a sideways drag works each slider, with a lone finger or a spare one"
    with test_tabs, Speaker = FakeSpeaker {} {
  set_time_limit(120s)
  tab = open_phone("/", height: 1700)
  if each(false, true) { tab.finger_down(css(".remarks"), 20.0, 20.0, finger: 2) }
  for (slider, middle, lowest) in [(chart[..], 38, "5"), (low_high, 50, "0"), ("Volume", 50, "0")] {
    x = tab.bounding_box(slider).width / 2.0
    tab.finger_down(slider, x, 12.0)
    tab.finger_up()
    expect ((tab.value(slider).to_int() else panic("it's a number")) - middle).abs() <= 1
    tab.finger_down(slider, x, 12.0)
    tab.finger_move(slider, 1.0, 22.0)
    expect tab.value(slider) == lowest
    tab.finger_up()
  }

  expect tab.bounding_box(css("#field")).x == 0.0 and Speaker.play.calls.last()?.args.volume == 0.0
}

test "a spare finger retunes from the chart, but Low–High waits for the tiles to be let go"
    with test_tabs, Speaker = FakeSpeaker {} {
  tab = open_phone("/")
  touch_tile(tab, "E4", 2)
  for slider in [chart[..], low_high] {
    tab.finger_down(slider, 50.0, 12.0)
    tab.finger_move(slider, 200.0, 12.0)
    tab.finger_up()
  }

  expect controls(tab) == "72, 72, 62, 80, -242" and listed(tab) == "E4"
}

test "a tap on the dot that's chosen ends a demonstration, and the keys work after a swipe"
    with test_tabs, Speaker = FakeSpeaker {} {
  tab = open_phone("/")
  tab.tap("Sharps leave flats")
  dot = tab.bounding_box(css(".current i")).x + 4.0 - tab.bounding_box(chart).x
  tab.finger_down(chart, dot + 2.0, 20.0)
  tab.finger_up()
  expect controls(tab) == "12, 12, 62, 80, -242"
  tab.finger_down(chart, 90.0, 20.0)
  tab.finger_move(chart, 90.0, -100.0)
  tab.finger_up()
  tab.press_in(chart, "right")
  expect tab.value(chart) == "13"
}

test "on a small phone, the word about spelling leaves the arrows at its foot in sight, to be pressed"
    with test_tabs, Speaker = FakeSpeaker {} {
  set_time_limit(120s)
  (width, height) = each((375, 667), (360, 740))
  screen = BoundingBox { x: 0.0, y: 0.0, width: F64(width), height: F64(height) }
  tab = open_phone("/", width: width, height: height)
  tab.fire_event("Major", "click")
  row = tab.bounding_box(css(".moves"))
  tab.scroll_by(css(".remarks"), 0.0, row.y + row.height + 30.0 - screen.height)
  for _ in 0..4 { tab.tap("Up a half step") }
  wait(500ms)
  expect listed(tab) == "E4 G♯4 B4" and tab.is_visible(respelled)
  notice = tab.bounding_box(css(".toast"))
  arrows = tab.bounding_boxes(css(".moves button"))
  expect is_inside(notice, screen) and arrows.size == 4
  expect arrows.all(arrow => is_inside(arrow, screen) and not arrow.overlaps(notice))
  tab.tap("Up a whole step")
  expect listed(tab) == "F♯4 A♯4 C♯5"
}
