import test_tabs { BrowserTab, css, in_row, open_tab, wait }
import ./helpers {
  FakeSpeaker, click_dot, heard, is_holding, keep, kept, listed, lit, pitches_by_name,
  point_at_tile, touch_tile, tuning_shown,
}
import ./names
import ./scenes { Scene }
import ./tile { Tile }
import ./typing
import ./speaker { Speaker }

with test_tabs, Speaker = FakeSpeaker {}

test "a demonstration plays its scenes, and then falls silent" {
  tab = open_tab("/")
  tab.click("A third settles")
  expect heard() == "261.6 329.6" and tab.has_text(css(".remark"), "14 cents wide")
  wait(11s)
  expect heard() == "261.6 327.2" and tab.has_text(css(".remark"), "within a cent")
  wait(5s)
  expect heard() == "" and not is_holding(tab)
  expect tab.attribute("A third settles", "aria-pressed") == "false"
}

test "a player who retunes or moves the chord takes over, and keeps it" {
  tab = open_tab("/")
  tab.click("One shape, any key")
  tab.click(each("22 notes", "Up a whole step"))
  left = heard()
  expect tab.attribute("One shape, any key", "aria-pressed") == "false"
  wait(30s)
  expect heard() == left and left != ""
}

test "Silence ends a demonstration, and so does its own button" {
  tab = open_tab("/")
  tab.click("Sharps leave flats")
  tab.click(each("Silence", "Sharps leave flats"))
  wait(6s)
  expect heard() == "" and tuning_shown(tab) == "12"
}

test "one demonstration replaces another" {
  tab = open_tab("/")
  tab.click("Sharps leave flats")
  wait(4s)
  tab.click("A seventh locks")
  wait(4s)
  expect lit(tab) == "C4 E G B♭" and tuning_shown(tab) == "12"
}

test "pressing the tuning that a demonstration is playing ends it, and stays there" {
  tab = open_tab("/")
  tab.click("A third settles")
  wait(2s)
  tab.click("12 notes")
  expect tab.attribute("A third settles", "aria-pressed") == "false"
  expect tab.texts(css(".remark"))[0].starts_with("The piano’s tuning.")
  wait(30s)
  expect tuning_shown(tab) == "12" and heard() == "261.6 329.6"
}

test "pressing the chord that a demonstration is playing ends it, and keeps the chord" {
  tab = open_tab("/")
  tab.click("One shape, any key")
  wait(2s)
  tab.click("Major")
  wait(30s)
  expect tuning_shown(tab) == "19" and heard() == "261.6 325.6 390.8"
  expect is_holding(tab)
}

test "a change of sound leaves a demonstration running" {
  tab = open_tab("/")
  tab.click("A third settles")
  tab.click("Reed")
  wait(6s)
  expect tuning_shown(tab) == "19"
}

test "[ leaves a demonstration running at 12 notes, and ends it where it can retune" {
  tab = open_tab("/")
  tab.click("A third settles")
  tab.press("[")
  wait(6s)
  expect tuning_shown(tab) == "19" and is_demonstrating(tab)
  tab.press("[")
  expect not is_demonstrating(tab)
  wait(30s)
  expect tuning_shown(tab) == "17" and listed(tab) == "C4 E4"
}

test "moving, undoing, pacing and clearing the progression leave a demonstration running" {
  tab = open_tab("/")
  keep(tab, ["C4 E4"])
  for button in ["A third settles", "Progression up a whole step", "Undo", "4 seconds", "Clear"] {
    tab.click(button)
  }

  wait(6s)
  expect kept(tab) == [] and tuning_shown(tab) == "19" and is_demonstrating(tab)
}

// Every way to press a star, a chord or a tuning, and to do anything else to the chord.
type Choice =
  | mouse
  | finger
  | key
  | ring
  | chord
  | entry
  | landmark
  | dot
  | stepper
  | bracket
  | arrow
  | hold
  | silence

fn top_note(shown: Scene) -> Tile { shown.chord.tiles.last() else panic("it has a chord") }

fn key_for(note: Tile) -> Text {
  typing.label_for(note)?.lower_ascii() else panic("it has a key")
}

// Where it can, this picks what the scene is already playing. A star is left pressed.
fn choose(tab: BrowserTab, choice: Choice, shown: Scene) {
  note = top_note(shown)
  match choice {
    :mouse => {
      point_at_tile(tab, names.of_tile(note))
      tab.pointer_down()
    }
    :finger => touch_tile(tab, names.of_tile(note), 1)
    :key => tab.key_down(key_for(note))
    :ring => {
      tab.focus(css("#field"))
      tab.key_down("enter")
    }
    :chord => tab.click(if shown.chord.tiles.size == 4 { "Seventh" } else { "Major" })
    :entry => tab.click(in_row("31", "E +0.8"))
    :landmark => tab.click("{shown.notes} notes")
    :dot => click_dot(tab, shown.notes)
    :stepper => tab.click("More notes")
    :bracket => tab.press("]")
    :arrow => tab.click("Up a whole step")
    :hold => tab.click("Hold")
    :silence => tab.click("Silence")
  }
}

fn lift(tab: BrowserTab, choice: Choice, shown: Scene) {
  match choice {
    :mouse => tab.pointer_up()
    :finger => tab.finger_up()
    :key => tab.key_up(key_for(top_note(shown)))
    :ring => tab.key_up("enter")
    else => {}
  }
}

fn is_demonstrating(tab: BrowserTab) -> Bool {
  tab.count(css(".demos [aria-pressed=true], .remark em")) > 0
}

fn pitches_and_tuning(tab: BrowserTab) -> (Text, Text) { (heard(), tuning_shown(tab)) }

test "whatever she chooses, in any scene, the demonstration ends at once and changes nothing more" {
  set_time_limit(180s)
  choice = each(Choice.all)
  tab = open_tab("/")
  tab.resize(1280, 1100)
  for demo in Demo.all {
    for index, shown in demo.scenes() {
      tab.click(demo.title)
      wait(scene_length * index + 1s)
      expect is_demonstrating(tab)
      choose(tab, choice, shown)
      expect not is_demonstrating(tab)
      chosen = pitches_and_tuning(tab)
      wait(30s)
      expect pitches_and_tuning(tab) == chosen
      lift(tab, choice, shown)
    }
  }
}

test "a demonstration plays every scene through whatever doesn't choose a chord or a tuning" {
  set_time_limit(120s)
  tab = open_tab("/")
  for demo in Demo.all {
    // This key is let go after the demonstration has begun.
    tab.key_down("w")
    tab.click(demo.title)
    for shown in demo.scenes() {
      for button in ["Cents off pure", "Step", "Flute", "Organ", "Fifth 3:2"] { tab.click(button) }
      tab.type("Volume", "{shown.notes}")
      point_at_tile(tab, "A4")
      tab.press("meta+c")
      expect tab.texts(css(".remark em")) == [shown.caption]
      expect heard() == pitches_by_name(shown.chord.tiles.map(names.of_tile), shown.notes)
      if shown == demo.scenes()[0] { tab.key_up("w") }
      wait(scene_length)
    }

    expect not is_demonstrating(tab) and heard() == ""
  }
}
