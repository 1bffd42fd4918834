import random
import test_tabs { BrowserTab, css, in_row, open_tab, wait }
import ./helpers {
  FakeSpeaker, heard, kept_chord, let_page_rest, listed, low_high, open_phone, part, point_at_tile,
  touch_tile,
}
import ./moves { Move }
import ./scenes { Demo }
import ./shapes { Shape }
import ./speaker { Speaker }

with test_tabs, Speaker = FakeSpeaker {}

test "on a narrow screen, the keyboard slides to keep the ring in sight" {
  tab = open_tab("/")
  tab.resize(390, 844)
  tab.focus(css("#field"))
  for key in "up up left left left left left".words() {
    tab.press(key)
    ring = tab.bounding_box(css(".cursor"))
    expect 0.0 < ring.x + ring.width / 2.0 < 390.0
  }
}

// The sounding stars that are wholly on the screen, from left to right.
fn in_sight(tab: BrowserTab) -> Text {
  screen = tab.bounding_box(css(".window"))
  sounding = listed(tab)
  sounding.words()
    .list()
    .filter(name => {
      star = tab.bounding_box(part(name, "deep"))
      screen.x <= star.x and star.x + star.width <= screen.x + screen.width
    })
    .join(" ")
}

test "on a phone, One shape, any key shows its whole shape in every scene" {
  set_time_limit(120s)
  tab = open_phone("/", width: each(360, 390, 430))
  tab.tap("One shape, any key")
  for chord in ["C4 E4 G4", "F♯3 A♯3 C♯4", "G♭3 B♭3 D♭4"] {
    expect in_sight(tab) == chord
    wait(5s)
  }
}

test "on a phone, the keyboard follows a chord that the arrows carry down" {
  set_time_limit(120s)
  tab = open_phone("/")
  tab.tap("Major")
  expect tab.value(low_high) == "62"
  for chord in [
    "B♭3 D4 F4", "A♭3 C4 E♭4", "G♭3 B♭3 D♭4", "F♭3 A♭3 C♭4", "E♭♭3 G♭3 B♭♭3", "D♭♭3 F♭3 A♭♭3",
  ] {
    tab.tap("Down a whole step")
    expect in_sight(tab) == chord
  }
}

test "on a phone, the keyboard slides for a kept chord, but not for the loop or under a finger" {
  set_time_limit(120s)
  tab = open_phone("/?chords=C3.E3.G3-C5.E5.G5-C3.G5&pace=1&notes=12")
  tab.tap("Play")
  for _ in 0..4 {
    expect tab.value(low_high) == "62"
    wait(1s)
  }

  tab.tap("Stop")
  tab.tap(kept_chord(2))
  expect in_sight(tab) == "C5 E5 G5"
  tab.tap(kept_chord(3))
  expect in_sight(tab) == "C3"

  // This scrolls back to the tiles.
  point_at_tile(tab, "E3")
  let_page_rest()
  touch_tile(tab, "E3", 1)
  before = tab.bounding_box(css("#field"))

  // The first press makes the page ignore the finger's note, but the finger is still there.
  for _ in 0..2 {
    tab.finger_down(kept_chord(2), 10.0, 10.0, finger: 2)
    tab.finger_up(finger: 2)
    expect listed(tab) == "C5 E5 G5"
    expect tab.bounding_box(css("#field")) == before
  }

  tab.finger_up(finger: 1)
  expect tab.bounding_box(css("#field")) == before
}

type Ending = mouse_up | interruption | leaving

test "the keyboard slides again once the mouse is let go off it, or a touch is interrupted, or the tab is left" {
  set_time_limit(120s)
  tab = open_tab("/")
  tab.resize(390, 1400)
  ending = each(Ending.all)
  if ending == :interruption {
    touch_tile(tab, "E4", 1)
  } else {
    point_at_tile(tab, "E4")
    tab.pointer_down()
  }

  expect listed(tab) == "E4"
  match ending {
    :mouse_up => {
      tab.point_at(css(".remarks"), 20.0, 10.0)
      tab.pointer_up()
    }
    :interruption => tab.cancel_touch()
    :leaving => {
      tab.hide()
      tab.show()
    }
  }

  for button in ["Major"] + List.filled(3, "Down a whole step") { expect push(tab, button) }
  wait(1s)
  expect in_sight(tab) == "G♭3 B♭3 D♭4"
}

test "a finger still keeps the tiles from sliding after Silence, or the end of a demonstration" {
  set_time_limit(120s)
  tab = open_phone("/", height: 1400)
  touch_tile(tab, "E4", 1)
  for button in each(["Major", "Silence"], ["A third settles", "A third settles"]) {
    expect push(tab, button)
  }

  for button in ["Major"] + List.filled(3, "Down a whole step") { expect push(tab, button) }
  expect listed(tab) == "G♭3 B♭3 D♭4" and tab.value(low_high) == "62"
}

// What should happen to a phone's keyboard, if no finger is on it.
type Effect = shows_the_chord | stays | slides

table Deed  | effect: Effect {
  demo      | :shows_the_chord
  arrow     | :shows_the_chord
  arrow_key | :shows_the_chord
  shape     | :shows_the_chord
  kept      | :shows_the_chord
  entry     | :shows_the_chord
  own_note  | :stays
  finger    | :stays
  retune    | :stays
  keep      | :stays
  play      | :stays
  hold      | :stays
  move_all  | :stays
  slider    | :slides
  ring      | :slides
}

// This doesn't scroll, or disturb a finger that's down. It returns whether the button was live.
fn push(tab: BrowserTab, button: Str) -> Bool {
  if tab.is_disabled(button) { return false }
  tab.fire_event(button, "click")
  true
}

// Returns false if it couldn't be done. `pick` chooses among the ways to do it.
fn perform(tab: BrowserTab, deed: Deed, pick: Int, edit is_touching: Bool) -> Bool {
  move = Move.all[pick % 4]
  match deed {
    :demo => return push(tab, Demo.all[pick % 4].title) and tab.count(css(".remark em")) == 1
    :arrow => return push(tab, move.title)
    :arrow_key => {
      if tab.is_disabled(move.title) { return false }
      tab.press(move.arrow_key)
    }
    :shape => return push(tab, Shape.all[pick % 5].title)
    :kept => return push(tab, kept_chord(pick % 5 + 1))
    :entry => return push(tab, in_row("31", "E +0.8")) and heard() != ""
    :own_note => tab.press(["q", "p", "z"][pick % 3])
    :finger => {
      if is_touching {
        tab.finger_move(css(".window"), 100.0, 150.0)
        tab.finger_up()
      } else {
        tab.finger_down(css(".window"), 200.0, 180.0)
      }

      is_touching = not is_touching
    }
    :retune => return push(tab, "{[12, 19, 31][pick % 3]} notes")
    :keep => return push(tab, "Keep")
    :play => {
      _ = push(tab, css(".play"))
      wait(1.5s)
    }
    :hold => return push(tab, "Hold")
    :move_all => return push(tab, "Progression {move.title.lower_ascii()}")
    :slider => tab.type(low_high, "{pick}")
    :ring => tab.press_in(css("#field"), move.arrow_key)
  }

  // This gives the arrow keys back to the chord.
  if deed.effect == :slides { tab.fire_event(css("#field"), "mousedown") }
  true
}

// In pixels. A star's rim and the slider's notches take up a little of this.
const near = 8.0

// This goes by where the browser has drawn the stars, once the keyboard has slid from `was`.
fn expect_chord_shown(tab: BrowserTab, was: F64) {
  stars = tab.bounding_boxes(css(".raised .deep"))
  now = tab.bounding_box(css("#field")).x
  left_gap = stars.map(star => star.x).min() else panic("there's a chord")
  right_gap = stars.map(star => 390.0 - star.x - star.width).min() else panic("there's a chord")

  // An outermost star's tip is drawn a pixel beyond the keyboard's end.
  expect left_gap > -1.0
  if left_gap + right_gap < near {
    expect left_gap < near
  } else {
    expect right_gap > -1.0
    expect now == was or (if now > was { left_gap } else { right_gap }) < near
  }
}

test "whatever she does on a phone, the keyboard slides just as far as her chord needs, and never under a finger" {
  set_time_limit(180s)
  tab = open_phone("/?chords=C3.E3.G3-C5.E5.G5-C3.G5-Ass2-D4.Fs5&pace=1&notes=12", height: 1400)
  tab.set_reduced_motion(true)
  var dice = random.new(each(1, 2)), is_touching = false
  for _ in 0..120 {
    deed = Deed.all[dice.below(Deed.all.size)]
    was = tab.bounding_box(css("#field")).x
    is_done = perform(tab, deed, dice.below(101), edit is_touching)
    now = tab.bounding_box(css("#field")).x
    if is_touching or not is_done or deed.effect == :stays {
      expect now == was
    } else if deed.effect == :shows_the_chord {
      expect_chord_shown(tab, was)
    }

    // The slider says where the keyboard is.
    expect (now + 3.9 * (tab.value(low_high).to_float() else panic("it's a number"))).abs() < 0.1
  }
}
