import test_tabs { BrowserTab, css, in_row, open_tab }
import ./glazes { Glazing }
import ./tuning { Tuning }
import ./helpers { FakeSpeaker, heard, named, part }
import ./speaker { Speaker }

test "the page fits a phone, where a slider reaches the rest of the keyboard"
    with test_tabs, Speaker = FakeSpeaker {} {
  tab = open_tab("/")
  tab.resize(390, 844)
  expect not tab.overflows_horizontally(css("html"))
  tab.click("Hold")
  tab.type("Slide along the keyboard", "0")
  tab.tap(css(".tile[aria-label='C3']"))
  tab.type("Slide along the keyboard", "100")
  tab.tap(css(".tile[aria-label='G5']"))
  expect heard() == "130.8 784.0"
}

test "the page doesn't scroll sideways, even on the smallest phone" with test_tabs {
  tab = open_tab("/")
  for width in [320, 305, 360, 545, 641, 961, 1025] {
    tab.resize(width, 700)
    expect not tab.overflows_horizontally(css("html"))
  }
}

// These widths include the narrowest of each of the style sheets' layouts.
test "at any width, no tuning, chord or demonstration shifts the tiles or the table"
    with test_tabs, Speaker = FakeSpeaker {} {
  set_time_limit(180s)
  tab = open_tab("/")

  // It's tall enough that nothing scrolls.
  tab.resize(each(305, 360, 390, 545, 641, 700, 961, 1000, 1025, 1100, 1280), 3000)
  parts = css(".tuner, #field, .comparison")
  before = tab.bounding_boxes(parts)
  for notes in [13, 15, 16, 22, 24, 28, 31, 41, 53, 70] {
    tab.type("Notes in the octave", "{notes}")
    expect tab.bounding_boxes(parts) == before
  }

  for button in ["Sharps leave flats", "A third settles", "One shape, any key", "Seventh"] {
    tab.click(button)
    expect tab.bounding_boxes(parts) == before
  }

  for key in ["1", "2", "z", "x"] { tab.press(key) }
  expect tab.bounding_boxes(parts) == before
}

test "a refusal doesn't shift the tiles on a small phone" with test_tabs {
  tab = open_tab("/")
  tab.resize(305, 900)
  before = tab.bounding_box(css("#field"))
  tab.type("Notes in the octave", "16")
  expect tab.bounding_box(css("#field")) == before
}

test "an entry of the table stays under the pointer, to be pressed again" with test_tabs {
  tab = open_tab("/")
  tab.resize(1100, 1000)
  entry = in_row("12", "E +13.7")
  before = tab.bounding_box(entry)
  tab.click(entry)
  expect tab.bounding_box(entry) == before
}

test "with the real synthesizer, neither a short piece nor random use makes the page panic"
    with test_tabs {
  set_time_limit(180s)
  tab = open_tab("/")
  for button in ["Barbershop", "31 notes", "Flute", "Up a whole step", "Silence"] {
    tab.click(button)
  }

  tab.run_random_steps(60)
}

// Whether an element is painted in the bright glaze that the proved rule gives this tile in 19.
fn has_glaze(tab: BrowserTab, target: Str, name: Str) -> Bool {
  color = Glazing(Tuning(19)).of_tile(named(name)).bright
  style = tab.attribute(target, "style") else return false
  style.contains("rgb({color.red()}, {color.green()}, {color.blue()})")
}

test "a note has one color on its tile, on the wheel and in the list" with test_tabs {
  tab = open_tab("/")
  tab.click("19 notes")
  tab.click("Minor")
  expect has_glaze(tab, part("E♭4", "bright"), "E♭4")
  expect has_glaze(tab, css("[data-name='E♭'] circle"), "E♭4")
  expect has_glaze(tab, css(".swatch", text: "E♭4"), "E♭4")
}
