import test_tabs { BrowserTab, css, in_row, open_blank_tab, open_tab, wait }
import ./glazes { Glazing }
import ./tuning { Tuning }
import ./helpers {
  FakeSpeaker, chart, heard, is_inside, kept, kept_chord, laptop, low_high, named, part, phone,
}
import ./speaker { Speaker }

// It has 16 chords, which are too wide for the strip.
const full_link = "/?chords={List.filled(16, "Css4.Ess4.Gss4").join("-")}&pace=1&notes=12"

test "the page fits a phone, where a slider reaches the rest of the keyboard"
    with test_tabs, Speaker = FakeSpeaker {} {
  tab = open_tab("/")
  tab.resize(390, 844)
  expect not tab.overflows_horizontally(css("html"))
  tab.click("Hold")
  tab.type(low_high, "0")
  tab.tap(css(".tile[aria-label='C3']"))
  tab.type(low_high, "100")
  tab.tap(css(".tile[aria-label='G5']"))
  expect heard() == "130.8 784.0"
}

test "the page doesn't scroll sideways, even on the smallest phone" with test_tabs {
  tab = open_tab(each("/", full_link))
  for width in [320, 305, 360, 545, 641, 961, 1025] {
    tab.resize(width, 700)
    expect not tab.overflows_horizontally(css("html"))
  }
}

// These widths include the narrowest of each of the style sheets' layouts.
test "at any width, no tuning, chord or demonstration shifts the tiles or the table"
    with test_tabs, Speaker = FakeSpeaker {} {
  set_time_limit(180s)
  tab = open_tab("/")

  // It's tall enough that nothing scrolls.
  tab.resize(each(305, 360, 390, 545, 641, 700, 961, 1000, 1025, 1100, 1280), 3000)
  parts = css(".tuner, #field, .comparison")
  before = tab.bounding_boxes(parts)
  for notes in [13, 15, 16, 22, 24, 28, 31, 41, 53, 70] {
    tab.type(chart, "{notes}")
    expect tab.bounding_boxes(parts) == before
  }

  for button in ["Sharps leave flats", "A third settles", "One shape, any key", "Seventh"] {
    tab.click(button)
    expect tab.bounding_boxes(parts) == before
  }

  for key in ["1", "2", "z", "x"] { tab.press(key) }
  expect tab.bounding_boxes(parts) == before
}

test "a refusal doesn't shift the tiles on a small phone" with test_tabs {
  tab = open_tab("/")
  tab.resize(305, 900)
  before = tab.bounding_box(css("#field"))
  tab.type(chart, "16")
  expect tab.bounding_box(css("#field")) == before
}

test "an entry of the table stays under the pointer, to be pressed again" with test_tabs {
  tab = open_tab("/")
  tab.resize(1100, 1000)
  entry = in_row("12", "E +13.7")
  before = tab.bounding_box(entry)
  tab.click(entry)
  expect tab.bounding_box(entry) == before
}

test "with the real synthesizer, neither a short piece nor random use makes the page panic"
    with test_tabs {
  set_time_limit(180s)
  tab = open_tab("/")
  for button in ["Barbershop", "31 notes", "Flute", "Up a whole step", "Silence"] {
    tab.click(button)
  }

  tab.run_random_steps(60)
}

// Whether an element is painted in the bright glaze that the proved rule gives this tile in 19.
fn has_glaze(tab: BrowserTab, target: Str, name: Str) -> Bool {
  color = Glazing(Tuning(19)).of_tile(named(name)).bright
  style = tab.attribute(target, "style") else return false
  style.contains("rgb({color.red()}, {color.green()}, {color.blue()})")
}

test "a note has one color on its tile, on the wheel and in the list" with test_tabs {
  tab = open_tab("/")
  tab.click("19 notes")
  tab.click("Minor")
  expect has_glaze(tab, part("E♭4", "bright"), "E♭4")
  expect has_glaze(tab, css("[data-name='E♭'] circle"), "E♭4")
  expect has_glaze(tab, css(".swatch", text: "E♭4"), "E♭4")
}

fn is_in_strip(tab: BrowserTab, chord: Str) -> Bool {
  is_inside(tab.bounding_box(chord), tab.bounding_box(css("#strip")))
}

test "on a laptop, the tunings, the tiles and the progression stay in view as 16 chords are kept and played"
    with test_tabs, Speaker = FakeSpeaker {} {
  set_time_limit(120s)
  tab = open_tab("/")
  tab.resize(1366, 768)
  parts = css(".masthead, .tuner, #field, .chord-bar, #progression")
  before = tab.bounding_boxes(parts)
  expect before.size == 5 and before.all(box => is_inside(box, laptop))
  tab.click("Minor")
  for number in 1..=16 {
    tab.click("Keep")
    expect is_in_strip(tab, kept_chord(number)) and tab.bounding_boxes(parts) == before
  }

  expect not is_in_strip(tab, kept_chord(1))
  tab.click("Play")
  wait(1s)
  for beat in 0..17 {
    current = kept_chord(beat % 16 + 1)
    expect tab.attribute(current, "aria-current") == "true" and is_in_strip(tab, current)
    expect tab.bounding_boxes(parts) == before
    wait(2s)
  }
}

test "the chosen chord stays in sight as it's shifted" with test_tabs, Speaker = FakeSpeaker {} {
  tab = open_tab(full_link)
  tab.resize(390, 844)
  tab.click(kept_chord(1))
  for number in 2..=5 {
    tab.click("Later")
    expect is_in_strip(tab, kept_chord(number))
  }
}

test "on a phone, the tiles, the list and the strip are in view together, and playing scrolls nothing else"
    with test_tabs, Speaker = FakeSpeaker {} {
  set_time_limit(120s)
  tab = open_tab("/")
  tab.resize(390, 844)
  tab.click("Major")
  tab.scroll_by(css(".tuner"), 0.0, tab.bounding_box(css(".window")).y - 5.0)
  parts = css(".window, .readout li, .deck")
  before = tab.bounding_boxes(parts)
  expect before.size == 5 and before.all(box => is_inside(box, phone))
  for _ in 0..16 { tab.click("Keep") }
  tab.click("Play")
  expect kept(tab).size == 16 and tab.bounding_boxes(parts) == before
  expect not tab.overflows_horizontally(css("html"))

  // Now the strip is below the screen.
  tab.scroll_by(css(".chord-bar"), 0.0, -1000.0)
  tiles = tab.bounding_box(css(".window"))
  wait(19s)
  expect tab.bounding_box(css(".window")) == tiles
    and not is_inside(tab.bounding_box(css("#strip")), phone)
  expect is_in_strip(tab, kept_chord(10))
}

test "a link opens with its mark in view, which on a laptop takes no scrolling" with test_tabs {
  screen = each(laptop, phone)
  tab = open_blank_tab()
  tab.resize(screen.width.to_int_clamped(), screen.height.to_int_clamped())
  tab.visit(full_link)
  expect is_inside(tab.bounding_box(css(".shared")), screen)
  expect (tab.bounding_box(css(".page")).y == 0.0) == (screen == laptop)
}
