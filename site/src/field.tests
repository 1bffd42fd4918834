import random
import test_tabs { BrowserTab, css, in_row, open_tab, wait }
import ./helpers {
  FakeSpeaker, click_tile, heard, kept_chord, let_page_rest, listed, lit, low_high, open_phone,
  part, pitches_by_name, point_at_tile, touch_tile,
}
import ./moves { Move }
import ./names
import ./scenes { Demo }
import ./shapes { Shape }
import ./speaker { Speaker }

with test_tabs, Speaker = FakeSpeaker {}

test "the page opens on twelve notes, where C♯ and D♭ are one step" {
  tab = open_tab("/")
  expect tab.texts(part("C♯4", "detail")) == ["1"]
  expect tab.texts(part("D♭3", "detail")) == ["1"]
  expect tab.texts(part("B3", "detail")) == ["11"]
  expect tab.attribute(part("C♯4", "deep"), "style") == tab.attribute(part("D♭3", "deep"), "style")
  expect tab.attribute(part("C♯4", "deep"), "style") != tab.attribute(part("D4", "deep"), "style")
}

test "a tile sounds while it's pressed, and the note follows the pointer" {
  tab = open_tab("/")
  point_at_tile(tab, "A4")
  expect heard() == ""
  tab.pointer_down()
  expect heard() == "440.0"
  expect tab.attribute(css(".tile[aria-pressed=true]"), "aria-label") == "A4"
  point_at_tile(tab, "A3")
  expect heard() == "220.0"
  tab.point_at(css("#field"), 700.0, -20.0)
  tab.pointer_up()
  expect heard() == ""
}

test "several fingers play a chord, and an interruption ends it" {
  tab = open_tab("/")
  touch_tile(tab, "C4", 1)
  touch_tile(tab, "E4", 2)
  touch_tile(tab, "G4", 3)
  expect heard() == "261.6 329.6 392.0"
  tab.finger_up(finger: 2)
  expect heard() == "261.6 392.0"
  tab.cancel_touch()
  expect heard() == ""
}

test "the tiles that share a sounding note's step are outlined" {
  tab = open_tab("/")
  touch_tile(tab, "G♯4", 1)
  expect tab.texts(css(".tile.kin .name")) == ["A♭", "G♯", "A♭", "G♯"]
}

test "a star is as full as its interval from the lowest note is pure" {
  tab = open_tab("/")

  // The piano's major third is 13.7 cents wide, and 31's is 0.8.
  expect tab.attribute(part("E4", "bright"), "style")?.contains("scale: 0.76;") == true
  tab.click("31 notes")
  expect tab.attribute(part("E4", "bright"), "style")?.contains("scale: 0.94;") == true

  // From A, it's a fifth, which is 5.2 cents narrow.
  touch_tile(tab, "A3", 1)
  expect tab.attribute(part("E4", "bright"), "style")?.contains("scale: 0.88;") == true
}

test "the tiles are recolored to show which names now share a pitch" {
  tab = open_tab("/")
  tab.click("19 notes")
  expect tab.attribute(part("C♯4", "deep"), "style") != tab.attribute(part("D♭4", "deep"), "style")
  expect tab.attribute(part("C♯4", "deep"), "style") == tab.attribute(part("D♭♭4", "deep"), "style")
}

test "the line through a chord joins its tiles" {
  tab = open_tab("/")
  tab.click("Major")

  // Each of the grid's twenty-ninths is 18.57 wide, and the margin is 56.
  expect tab.attribute(css(".constellation polyline"), "points")
    == "613.1,408.8 798.8,334.5 928.8,390.3"
}

test "with keys alone, a player can hold the lowest C and the highest G together" {
  tab = open_tab("/")
  tab.press("space")
  tab.press_in("Notes in the octave", "tab")
  expect tab.is_focused(css("#field"))
  for key in "up up left left left left left enter".words() { tab.press(key) }
  for _ in 0..2 {
    for key in "right right down right right right down".words() { tab.press(key) }
  }

  for key in "right right down right enter".words() { tab.press(key) }
  expect heard() == "130.8 784.0"
}

// Plays the tile that's so many whole and half steps from middle C, and then each new one that the
// arrows lead to. It ends where it began.
fn explore(tab: BrowserTab, wholes: Int, halves: Int, edit played: List<Tile>) {
  here = tile.at(wholes, halves) else panic("the arrows stay on the keyboard")
  tab.key_down("enter")
  expect heard() == pitches_by_name([names.of_tile(here)], 53)
  tab.key_up("enter")
  expect heard() == ""
  played.push(here)
  for (there, back, w, h) in [
    ("right", "left", wholes + 1, halves),
    ("left", "right", wholes - 1, halves),
    ("down", "up", wholes, halves + 1),
    ("up", "down", wholes, halves - 1),
  ] {
    if tile.at(w, h) is some(next) and not played.has(next) {
      tab.press(there)
      explore(tab, w, h, edit played)
      tab.press(back)
    }
  }
}

test "every tile can be played with keys alone" {
  set_time_limit(180s)
  tab = open_tab("/")
  tab.press_in("53 notes", "enter")
  tab.press("tab")
  tab.press("tab")
  var played = List<Tile>()
  explore(tab, 0, 0, edit played)
  expect played.size == 95
}

test "the arrows move just the ring while it shows, and a click gives them back to the chord" {
  tab = open_tab("/")
  tab.click("Major")
  expect not tab.is_visible(css(".cursor"))
  tab.press_in(css("#field"), "right")
  expect tab.is_visible(css(".cursor")) and lit(tab) == "C4 E G"
  expect tab.attribute(css("#field"), "aria-activedescendant")
    == tab.attribute(css(".tile[aria-label='D4']"), "id")
  click_tile(tab, "G4")
  tab.press("right")
  expect not tab.is_visible(css(".cursor")) and lit(tab) == "D F♯"
}

test "on a narrow screen, the keyboard slides to keep the ring in sight" {
  tab = open_tab("/")
  tab.resize(390, 844)
  tab.focus(css("#field"))
  for key in "up up left left left left left".words() {
    tab.press(key)
    ring = tab.bounding_box(css(".cursor"))
    expect 0.0 < ring.x + ring.width / 2.0 < 390.0
  }
}

// The sounding stars that are wholly on the screen, from left to right.
fn in_sight(tab: BrowserTab) -> Text {
  screen = tab.bounding_box(css(".window"))
  sounding = listed(tab)
  sounding.words()
    .list()
    .filter(name => {
      star = tab.bounding_box(part(name, "deep"))
      screen.x <= star.x and star.x + star.width <= screen.x + screen.width
    })
    .join(" ")
}

test "on a phone, One shape, any key shows its whole shape in every scene" {
  set_time_limit(120s)
  tab = open_phone("/", width: each(360, 390, 430))
  tab.tap("One shape, any key")
  for chord in ["C4 E4 G4", "F♯3 A♯3 C♯4", "G♭3 B♭3 D♭4"] {
    expect in_sight(tab) == chord
    wait(5s)
  }
}

test "on a phone, the keyboard follows a chord that the arrows carry down" {
  set_time_limit(120s)
  tab = open_phone("/")
  tab.tap("Major")
  expect tab.value(low_high) == "62"
  for chord in [
    "B♭3 D4 F4", "A♭3 C4 E♭4", "G♭3 B♭3 D♭4", "F♭3 A♭3 C♭4", "E♭♭3 G♭3 B♭♭3", "D♭♭3 F♭3 A♭♭3",
  ] {
    tab.tap("Down a whole step")
    expect in_sight(tab) == chord
  }
}

test "on a phone, the keyboard slides for a kept chord, but not for the loop or under a finger" {
  set_time_limit(120s)
  tab = open_phone("/?chords=C3.E3.G3-C5.E5.G5-C3.G5&pace=1&notes=12")
  tab.tap("Play")
  for _ in 0..4 {
    expect tab.value(low_high) == "62"
    wait(1s)
  }

  tab.tap("Stop")
  tab.tap(kept_chord(2))
  expect in_sight(tab) == "C5 E5 G5"
  tab.tap(kept_chord(3))
  expect in_sight(tab) == "C3"

  // This scrolls back to the tiles.
  point_at_tile(tab, "E3")
  let_page_rest()
  touch_tile(tab, "E3", 1)
  before = tab.bounding_box(css("#field"))

  // The first press makes the page ignore the finger's note, but the finger is still there.
  for _ in 0..2 {
    tab.finger_down(kept_chord(2), 10.0, 10.0, finger: 2)
    tab.finger_up(finger: 2)
    expect listed(tab) == "C5 E5 G5"
    expect tab.bounding_box(css("#field")) == before
  }

  tab.finger_up(finger: 1)
  expect tab.bounding_box(css("#field")) == before
}

// What should happen to a phone's keyboard, if no finger is on it.
type Effect = shows_the_chord | stays | slides

table Deed  | effect: Effect {
  demo      | :shows_the_chord
  arrow     | :shows_the_chord
  arrow_key | :shows_the_chord
  shape     | :shows_the_chord
  kept      | :shows_the_chord
  entry     | :shows_the_chord
  own_note  | :stays
  finger    | :stays
  retune    | :stays
  keep      | :stays
  play      | :stays
  hold      | :stays
  move_all  | :stays
  slider    | :slides
  ring      | :slides
}

// This doesn't scroll, or disturb a finger that's down. It returns whether the button was live.
fn push(tab: BrowserTab, button: Str) -> Bool {
  if tab.is_disabled(button) { return false }
  tab.fire_event(button, "click")
  true
}

// Returns false if it couldn't be done. `pick` chooses among the ways to do it.
fn perform(tab: BrowserTab, deed: Deed, pick: Int, edit is_touching: Bool) -> Bool {
  move = Move.all[pick % 4]
  match deed {
    :demo => return push(tab, Demo.all[pick % 4].title) and tab.count(css(".remark em")) == 1
    :arrow => return push(tab, move.title)
    :arrow_key => {
      if tab.is_disabled(move.title) { return false }
      tab.press(move.arrow_key)
    }
    :shape => return push(tab, Shape.all[pick % 5].title)
    :kept => return push(tab, kept_chord(pick % 5 + 1))
    :entry => return push(tab, in_row("31", "E +0.8")) and heard() != ""
    :own_note => tab.press(["q", "p", "z"][pick % 3])
    :finger => {
      if is_touching {
        tab.finger_move(css(".window"), 100.0, 150.0)
        tab.finger_up()
      } else {
        tab.finger_down(css(".window"), 200.0, 180.0)
      }

      is_touching = not is_touching
    }
    :retune => return push(tab, "{[12, 19, 31][pick % 3]} notes")
    :keep => return push(tab, "Keep")
    :play => {
      _ = push(tab, css(".play"))
      wait(1.5s)
    }
    :hold => return push(tab, "Hold")
    :move_all => return push(tab, "Progression {move.title.lower_ascii()}")
    :slider => tab.type(low_high, "{pick}")
    :ring => tab.press_in(css("#field"), move.arrow_key)
  }

  // This gives the arrow keys back to the chord.
  if deed.effect == :slides { tab.fire_event(css("#field"), "mousedown") }
  true
}

// In pixels. A star's rim and the slider's notches take up a little of this.
const near = 8.0

// This goes by where the browser has drawn the stars, once the keyboard has slid from `was`.
fn expect_chord_shown(tab: BrowserTab, was: F64) {
  stars = tab.bounding_boxes(css(".raised .deep"))
  now = tab.bounding_box(css("#field")).x
  left_gap = stars.map(star => star.x).min() else panic("there's a chord")
  right_gap = stars.map(star => 390.0 - star.x - star.width).min() else panic("there's a chord")

  // An outermost star's tip is drawn a pixel beyond the keyboard's end.
  expect left_gap > -1.0
  if left_gap + right_gap < near {
    expect left_gap < near
  } else {
    expect right_gap > -1.0
    expect now == was or (if now > was { left_gap } else { right_gap }) < near
  }
}

test "whatever she does on a phone, the keyboard slides just as far as her chord needs, and never under a finger" {
  set_time_limit(180s)
  tab = open_phone("/?chords=C3.E3.G3-C5.E5.G5-C3.G5-Ass2-D4.Fs5&pace=1&notes=12", height: 1400)
  tab.set_reduced_motion(true)
  var dice = random.new(each(1, 2)), is_touching = false
  for _ in 0..120 {
    deed = Deed.all[dice.below(Deed.all.size)]
    was = tab.bounding_box(css("#field")).x
    is_done = perform(tab, deed, dice.below(101), edit is_touching)
    now = tab.bounding_box(css("#field")).x
    if is_touching or not is_done or deed.effect == :stays {
      expect now == was
    } else if deed.effect == :shows_the_chord {
      expect_chord_shown(tab, was)
    }

    // The slider says where the keyboard is.
    expect (now + 3.9 * (tab.value(low_high).to_float() else panic("it's a number"))).abs() < 0.1
  }
}
