// The rules are proved of Hands and Dial. This checks that the page's controls reach them, by
// playing at random with keys, fingers and a mouse at once, beside a plain model of what should be
// heard.
import random
import test_tabs { BrowserTab, css, open_tab, wait }
import ./helpers { FakeSpeaker, heard, kept, pitches_by_name, point_at_tile, touch_tile }

// With so few notes, two fingers often meet on one tile, or on two names for one pitch. A digit
// goes down if it's up, and otherwise lifts.
table Digit | note: Text | key: Text? {
  w         | "C4"       | "w"
  three     | "C♯4"      | "3"
  s         | "D♭4"      | "s"
  thumb     | "C4"       | none
  pinky     | "D♭4"      | none
  mouse     | "C♯4"      | none
}

table Count  | notes: Int | is_refused: Bool {
  twelve     | 12         | false
  thirteen   | 13         | true
  seventeen  | 17         | false
  nineteen   | 19         | false
  twenty_one | 21         | true
}

type Act = digit(Digit) | pedal | silence | command | tune(Count) | keep | play | beat

data Model {
  notes: Int = 12,
  is_holding: Bool = false,
  held: List<Text> = [],
  // These are on the keyboard, though Silence or Command may have made the page forget them.
  down: List<Digit> = [],
  playing: List<Digit> = [],
  // These came down on a held note, and will drop it as they lift.
  dropping: List<Digit> = [],
  kept: List<List<Text>> = [],
  // The place of the kept chord that's being played.
  current: Int? = none,
}

fn Model.sounding(self) -> List<Text> {
  if @is_holding { return @held }
  @playing.map(digit => digit.note) + (@current.map(place => @kept[place]) else [])
}

fn Model.press(edit self, tab: BrowserTab, digit: Digit) {
  if digit.key is some(key) {
    tab.key_down(key)
  } else if digit == :mouse {
    point_at_tile(tab, digit.note)
    tab.pointer_down()
  } else {
    touch_tile(tab, digit.note, Int(digit))
  }

  @down.push(digit)
  @playing.push(digit)
  if @held.has(digit.note) { @dropping.push(digit) }
  if @is_holding { @held.push(digit.note) }
}

fn Model.lift(edit self, tab: BrowserTab, digit: Digit) {
  if digit.key is some(key) {
    tab.key_up(key)
  } else if digit == :mouse {
    tab.pointer_up()
  } else {
    tab.finger_up(finger: Int(digit))
  }

  if @dropping.has(digit) { @held.retain(note => note != digit.note) }
  @down.retain(it => it != digit)
  @playing.retain(it => it != digit)
  @dropping.retain(it => it != digit)
}

fn Model.perform(edit self, tab: BrowserTab, act: Act) {
  match act {
    :digit(digit) => if @down.has(digit) { @lift(tab, digit) } else { @press(tab, digit) }
    :pedal => {
      tab.press("space")
      @held = if @is_holding { [] } else { @sounding() }
      @is_holding = not @is_holding
      @dropping = []
      @current = none
    }
    :silence => {
      tab.press("escape")
      self = Model { notes: @notes, is_holding: @is_holding, down: @down, kept: @kept }
    }
    :command => {
      tab.press("meta")
      @playing.retain(it => it.key is none)
      @dropping.retain(it => it.key is none)
    }
    :tune(count) => {
      tab.type("Notes in the octave", "{count.notes}")
      if not count.is_refused { @notes = count.notes }
    }
    :keep => {
      can_keep = @current is none and not @sounding().is_empty() and @kept.size < 16
      expect tab.is_enabled("Keep") == can_keep
      if not can_keep { return }
      tab.fire_event("Keep", "click")
      @kept.push(@sounding())
    }
    :play => if @current is not none {
      tab.fire_event("Stop", "click")
      @current = none
    } else if not @kept.is_empty() {
      tab.fire_event("Play", "click")
      wait(1s)
      self = Model { ..self, is_holding: false, held: [], dropping: [], current: 0 }
    }
    :beat => {
      wait(2s)
      @current = @current.map(place => (place + 1) % @kept.size)
    }
  }
}

// Opening a tab is slow, so this plays a few long pieces and not many short ones.
test "whatever keys, fingers, the mouse, Command, Hold and the slider do together, the right pitches sound"
    with test_tabs, Speaker = FakeSpeaker {} {
  set_time_limit(180s)
  tab = open_tab("/")
  var model = Model {}, dice = random.new(each(1, 2))
  for _ in 0..200 {
    act: Act = match dice.below(22) {
      0 => :silence
      1..=3 => :pedal
      4..=6 => :tune(Count.all[dice.below(Count.all.size)])
      7..=8 => :command
      else => :digit(Digit.all[dice.below(Digit.all.size)])
    }

    model.perform(tab, act)
    expect heard() == pitches_by_name(model.sounding(), model.notes)
  }

  for digit in copy model.down { model.lift(tab, digit) }
  if model.is_holding { model.perform(tab, :pedal) }
  expect heard() == ""
}

// The buttons are clicked without the mouse, which may be down on a star.
test "whatever she keeps, loops and plays over the loop, the right pitches sound and the strip is as she left it"
    with test_tabs, Speaker = FakeSpeaker {} {
  set_time_limit(180s)
  tab = open_tab("/")
  var model = Model {}, dice = random.new(each(1, 2))
  for _ in 0..200 {
    act: Act = match dice.below(30) {
      0 => :silence
      1..=2 => :pedal
      3..=4 => :tune(Count.all[dice.below(Count.all.size)])
      5 => :command
      6..=8 => :keep
      9..=12 => :play
      13..=18 => :beat
      else => :digit(Digit.all[dice.below(Digit.all.size)])
    }

    model.perform(tab, act)
    expect heard() == pitches_by_name(model.sounding(), model.notes)
  }

  tab.reload()
  expect model.kept.size > 3
  expect kept(tab).map(chord => Set.of(chord.words().list().map(name => "{name}")))
    == model.kept.map(chord => Set.of(chord))
}

// These are the keyboard's left edge, where a chord soon runs out of room. None is off the
// keyboard.
const spots: List<Text?> = ["C3", "D3", "D♭3", "B♯2", none, none]

fn go_to(tab: BrowserTab, spot: Text?) {
  if spot is some(name) {
    point_at_tile(tab, name)
  } else {
    tab.point_at(css("#field"), 2.0, 430.0)
  }
}

// The sounding notes in steps from the lowest, as the list shows them.
fn shape(tab: BrowserTab) -> List<Text> { tab.texts(css(".readout li:not(:first-child) .steps")) }

test "wherever a drag wanders the chord keeps its shape, and without Hold the tile under it sounds"
    with test_tabs, Speaker = FakeSpeaker {} {
  set_time_limit(180s)
  tab = open_tab("/")
  tab.click("19 notes")
  var dice = random.new(1)
  for _ in 0..24 {
    tab.press("escape")
    go_to(tab, "C3")
    tab.pointer_down()
    tab.press_in("Major", "enter")
    tab.pointer_up()

    tab.pointer_down()
    var spot: Text? = "C3"
    for _ in 0..=dice.below(3) {
      others = spots.filter(it => it != spot)
      spot = others[dice.below(others.size)]
      go_to(tab, spot)
    }

    if dice.below(2) == 0 {
      tab.pointer_up()
      expect shape(tab) == ["6 steps", "11 steps"]
    } else {
      tab.press("space")
      expect heard() == (spot.map(name => pitches_by_name([name], 19)) else "")
      tab.pointer_up()
    }
  }
}
