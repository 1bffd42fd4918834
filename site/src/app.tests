import test_tabs { css, open_tab }
import ./helpers { FakeSpeaker, heard }
import ./speaker { Speaker }

test "the page fits a phone, where a slider reaches the rest of the keyboard"
    with test_tabs, Speaker = FakeSpeaker {} {
  tab = open_tab("/")
  tab.resize(390, 844)
  expect not tab.overflows_horizontally(css("html"))
  tab.click("Hold")
  tab.type("Slide along the keyboard", "0")
  tab.tap(css(".tile[aria-label='C3']"))
  tab.type("Slide along the keyboard", "100")
  tab.tap(css(".tile[aria-label='G5']"))
  expect heard() == "130.8 784.0"
}

test "no remark is so long that it shifts the tiles" with test_tabs {
  set_time_limit(120s)
  tab = open_tab("/")
  tab.resize(each(360, 390, 700, 1000, 1280), 900)
  height = tab.bounding_box(css(".tuner")).height
  for notes in [13, 15, 16, 22, 24, 31, 41, 53, 70] {
    tab.type("Notes in the octave", "{notes}")
    expect tab.bounding_box(css(".tuner")).height == height
  }
}

test "with the real synthesizer, neither a short piece nor random use makes the page panic"
    with test_tabs {
  set_time_limit(180s)
  tab = open_tab("/")
  for button in ["Barbershop", "31 notes", "Flute", "Up a whole step", "Silence"] {
    tab.click(button)
  }

  tab.run_random_steps(60)
}
