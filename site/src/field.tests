import test_tabs { BrowserTab, css, open_tab }
import ./helpers {
  FakeSpeaker, click_tile, heard, lit, part, pitches_by_name, point_at_tile, touch_tile,
}
import ./names
import ./speaker { Speaker }

with test_tabs, Speaker = FakeSpeaker {}

test "the page opens on twelve notes, where C♯ and D♭ are one step" {
  tab = open_tab("/")
  expect tab.texts(part("C♯4", "detail")) == ["1"]
  expect tab.texts(part("D♭3", "detail")) == ["1"]
  expect tab.texts(part("B3", "detail")) == ["11"]
  expect tab.attribute(part("C♯4", "deep"), "style") == tab.attribute(part("D♭3", "deep"), "style")
  expect tab.attribute(part("C♯4", "deep"), "style") != tab.attribute(part("D4", "deep"), "style")
}

test "a tile sounds while it's pressed, and the note follows the pointer" {
  tab = open_tab("/")
  point_at_tile(tab, "A4")
  expect heard() == ""
  tab.pointer_down()
  expect heard() == "440.0"
  expect tab.attribute(css(".tile[aria-pressed=true]"), "aria-label") == "A4"
  point_at_tile(tab, "A3")
  expect heard() == "220.0"
  tab.point_at(css("#field"), 700.0, -20.0)
  tab.pointer_up()
  expect heard() == ""
}

test "several fingers play a chord, and an interruption ends it" {
  tab = open_tab("/")
  touch_tile(tab, "C4", 1)
  touch_tile(tab, "E4", 2)
  touch_tile(tab, "G4", 3)
  expect heard() == "261.6 329.6 392.0"
  tab.finger_up(finger: 2)
  expect heard() == "261.6 392.0"
  tab.cancel_touch()
  expect heard() == ""
}

test "the tiles that share a sounding note's step are outlined" {
  tab = open_tab("/")
  touch_tile(tab, "G♯4", 1)
  expect tab.texts(css(".tile.kin .name")) == ["A♭", "G♯", "A♭", "G♯"]
}

test "a star is as full as its interval from the lowest note is pure" {
  tab = open_tab("/")

  // The piano's major third is 13.7 cents wide, and 31's is 0.8.
  expect tab.attribute(part("E4", "bright"), "style")?.contains("scale: 0.76;") == true
  tab.click("31 notes")
  expect tab.attribute(part("E4", "bright"), "style")?.contains("scale: 0.94;") == true

  // From A, it's a fifth, which is 5.2 cents narrow.
  touch_tile(tab, "A3", 1)
  expect tab.attribute(part("E4", "bright"), "style")?.contains("scale: 0.88;") == true
}

test "the tiles are recolored to show which names now share a pitch" {
  tab = open_tab("/")
  tab.click("19 notes")
  expect tab.attribute(part("C♯4", "deep"), "style") != tab.attribute(part("D♭4", "deep"), "style")
  expect tab.attribute(part("C♯4", "deep"), "style") == tab.attribute(part("D♭♭4", "deep"), "style")
}

test "the line through a chord joins its tiles" {
  tab = open_tab("/")
  tab.click("Major")

  // Each of the grid's twenty-ninths is 18.57 wide, and the margin is 56.
  expect tab.attribute(css(".constellation polyline"), "points")
    == "613.1,408.8 798.8,334.5 928.8,390.3"
}

test "with keys alone, a player can hold the lowest C and the highest G together" {
  tab = open_tab("/")
  tab.press("space")
  tab.press_in("Notes in the octave", "tab")
  expect tab.is_focused(css("#field"))
  for key in "up up left left left left left enter".words() { tab.press(key) }
  for _ in 0..2 {
    for key in "right right down right right right down".words() { tab.press(key) }
  }

  for key in "right right down right enter".words() { tab.press(key) }
  expect heard() == "130.8 784.0"
}

// Plays the tile that's so many whole and half steps from middle C, and then each new one that the
// arrows lead to. It ends where it began.
fn explore(tab: BrowserTab, wholes: Int, halves: Int, edit played: List<Tile>) {
  here = tile.at(wholes, halves) else panic("the arrows stay on the keyboard")
  tab.key_down("enter")
  expect heard() == pitches_by_name([names.of_tile(here)], 53)
  tab.key_up("enter")
  expect heard() == ""
  played.push(here)
  for (there, back, w, h) in [
    ("right", "left", wholes + 1, halves),
    ("left", "right", wholes - 1, halves),
    ("down", "up", wholes, halves + 1),
    ("up", "down", wholes, halves - 1),
  ] {
    if tile.at(w, h) is some(next) and not played.has(next) {
      tab.press(there)
      explore(tab, w, h, edit played)
      tab.press(back)
    }
  }
}

test "every tile can be played with keys alone" {
  set_time_limit(180s)
  tab = open_tab("/")
  tab.press_in("53 notes", "enter")
  tab.press("tab")
  tab.press("tab")
  var played = List<Tile>()
  explore(tab, 0, 0, edit played)
  expect played.size == 95
}

test "the arrows move just the ring while it shows, and a click gives them back to the chord" {
  tab = open_tab("/")
  tab.click("Major")
  expect not tab.is_visible(css(".cursor"))
  tab.press_in(css("#field"), "right")
  expect tab.is_visible(css(".cursor")) and lit(tab) == "C4 E G"
  expect tab.attribute(css("#field"), "aria-activedescendant")
    == tab.attribute(css(".tile[aria-label='D4']"), "id")
  click_tile(tab, "G4")
  tab.press("right")
  expect not tab.is_visible(css(".cursor")) and lit(tab) == "D F♯"
}
