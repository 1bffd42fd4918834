import test_tabs { BrowserTab, css, in_row, open_blank_tab, open_tab, wait }
import ./helpers {
  FakeSpeaker, cadence, heard, is_holding, keep, kept, kept_chord, listed, lit, point_at_tile,
  respelled,
}
import ./speaker { Speaker }

with test_tabs, Speaker = FakeSpeaker {}

// These are the cadence's chords with 12 notes.
const tonic = "261.6 329.6 392.0"
const subdominant = "261.6 349.2 440.0"
const dominant = "246.9 293.7 392.0"

fn playing(chords: [Text]) -> BrowserTab {
  tab = open_tab("/")
  keep(tab, chords)
  tab.click("Play")
  tab
}

fn current(tab: BrowserTab) -> List<Text> { tab.texts(css(".kept[aria-current=true]")) }

fn is_stopped(tab: BrowserTab) -> Bool { tab.is_visible("Play") and current(tab) == [] }

test "the cadence loops with Hold off, until Escape or Silence leaves nothing" {
  tab = playing(cadence)
  wait(1s)
  expect heard() == tonic and not is_holding(tab) and current(tab) == ["C4 E4 G4"]
  for (pitches, chord) in [(subdominant, "C4 F4 A4"), (dominant, "B3 D4 G4"), (tonic, "C4 E4 G4")] {
    wait(2s)
    expect heard() == pitches and current(tab) == [chord]
  }

  tab.key_down("h")
  if each(true, false) { tab.press("escape") } else { tab.click("Silence") }
  expect heard() == "" and is_stopped(tab)
  wait(10s)
  expect heard() == ""
}

test "it's retuned at once, and neither that nor a setting loses the beat" {
  tab = playing(cadence)
  wait(3s)
  tab.click("31 notes")
  expect heard() == "261.6 349.9 437.5"
  for button in ["Cents off pure", "Reed"] { tab.click(button) }
  tab.type("Volume", "50")
  wait(1.5s)
  expect heard() == "244.7 292.6 391.3"
  tab.type("Notes in the octave", "13")
  wait(1.4s)
  expect heard() == "244.7 292.6 391.3"
  wait(0.2s)
  expect heard() == "261.6 327.2 391.3"
}

test "her note sounds through each change of chord, and Hold catches it with the rest" {
  tab = playing(cadence)
  wait(1s)
  point_at_tile(tab, "A4")
  tab.pointer_down()
  expect heard() == "261.6 329.6 392.0 440.0"
  wait(2s)
  expect heard() == subdominant
  wait(2s)
  expect heard() == "246.9 293.7 392.0 440.0" and lit(tab) == "B D G A"
  expect listed(tab) == "B3 D4 G4 A4" and tab.count(css(".needle")) == 4
  tab.press("space")
  tab.pointer_up()
  wait(10s)
  expect heard() == "246.9 293.7 392.0 440.0" and is_holding(tab) and is_stopped(tab)
}

test "Play and Stop leave the notes that she has down, and Play starts again from the first" {
  tab = open_tab("/")
  keep(tab, cadence)
  tab.click(kept_chord(3))
  tab.key_down("h")
  tab.click("Play")
  expect heard() == "261.6 329.6 392.0 440.0"
  wait(3.5s)
  tab.click("Stop")
  expect heard() == "440.0" and not is_holding(tab) and is_stopped(tab)
  tab.key_up("h")
  tab.click("Play")
  wait(1.9s)
  expect heard() == tonic
  wait(0.2s)
  expect heard() == subdominant
}

test "a new pace begins with the next chord" {
  tab = playing(cadence)
  wait(0.5s)
  tab.click("1 second")
  wait(1.4s)
  expect heard() == tonic
  wait(0.2s)
  tab.click("4 seconds")
  wait(0.8s)
  expect heard() == subdominant
  wait(0.2s)
  expect heard() == dominant
  wait(3.8s)
  expect heard() == dominant
  wait(0.2s)
  expect heard() == tonic
}

test "while it plays it can be moved, which is heard at once, but not otherwise edited" {
  tab = open_tab("/")
  keep(tab, cadence)
  tab.click(kept_chord(2))
  tab.click("Play")
  wait(3s)
  tab.click("Progression up a whole step")
  expect heard() == "293.7 392.0 493.9"
  edits = "Keep Replace Earlier Later Remove Undo Clear".words().list()
  expect edits.all(button => tab.is_disabled(button))
  wait(1.1s)
  expect heard() == "277.2 329.6 440.0"
  tab.click("Stop")
  tab.click("Undo")
  expect kept(tab) == cadence
}

test "a move to twins keeps the beat, is taken back by one Undo, and is saved" {
  tab = playing(["C4 G4", "C4 E4 G4"])
  wait(0.5s)
  for press in 1..=4 {
    tab.click("Progression up a half step")
    expect tab.is_visible(respelled) == (press == 4)
  }

  expect kept(tab) == ["E4 B4", "E4 G♯4 B4"]
  wait(1s)
  expect heard() == "329.6 493.9"
  wait(1.5s)
  expect heard() == "329.6 415.3 493.9"
  for button in ["Stop", "Undo"] { tab.click(button) }
  expect kept(tab) == ["F♭♭4 C♭♭5", "F♭♭4 A♭♭4 C♭♭5"]
  tab.click("Progression up a half step")
  tab.reload()
  expect kept(tab) == ["E4 B4", "E4 G♯4 B4"]
}

test "a ready-made chord, a kept chord or an entry of the table stops it, and is held" {
  tab = playing(["C4 E4", "B3 D4"])
  (target, held) = each(
    ("Minor", "261.6 311.1 392.0"),
    (kept_chord(1)[..], "261.6 329.6"),
    (kept_chord(2)[..], "246.9 293.7"),
    (in_row("12", "E +13.7")[..], "261.6 329.6"),
    (in_row("31", "E +0.8")[..], "261.6 327.2"),
  )
  tab.click(target)
  expect is_stopped(tab) and is_holding(tab)
  wait(3s)
  expect heard() == held
}

test "a demonstration stops it, and Play ends a demonstration" {
  tab = playing(cadence)
  tab.click("Sharps leave flats")
  wait(3s)
  expect heard() == "277.2" and is_stopped(tab)
  tab.click("Play")
  expect heard() == tonic and tab.count(css(".demos [aria-pressed=true]")) == 0
  wait(33s)
  expect heard() == subdominant
}

test "a sharp and a flat are still themselves after a reload" {
  tab = open_tab("/")
  keep(tab, ["C♯4", "D♭4"])
  for number in 1..=2 {
    tab.click(kept_chord(number))
    expect heard() == "277.2"
  }

  tab.reload()
  expect heard() == "" and kept(tab) == ["C♯4", "D♭4"]
  tab.click("19 notes")
  tab.click("Play")
  wait(1s)
  expect heard() == "271.3"
  wait(2s)
  expect heard() == "281.4"
}

fn pressed(tab: BrowserTab) -> List<Text> { tab.texts(css("button[aria-pressed=true]")) }

test "a reload keeps the progression and its pace, and nothing else" {
  tab = open_tab("/")
  expect pressed(tab) == ["12", "2 s", "Step", "Organ"]
  keep(tab, cadence)
  for target in [kept_chord(2)[..], "31 notes", "Reed", "Computer key", "4 seconds", "Play"] {
    tab.click(target)
  }

  tab.reload()
  wait(5s)
  expect heard() == "" and is_stopped(tab) and tab.is_disabled("Undo")
  expect kept(tab) == cadence and pressed(tab) == ["12", "4 s", "Step", "Organ"]
}

test "every edit, move and Undo is saved at once" {
  set_time_limit(120s)
  tab = open_tab("/")
  keep(tab, cadence)
  other = open_tab("/")
  tab.click(kept_chord(2))
  tab.click("Minor")
  for button in [
    "Replace",
    "Later",
    "Earlier",
    "Progression up a half step",
    "Remove",
    "Clear",
    "Undo",
  ] {
    tab.click(button)
    other.reload()
    expect kept(other) == kept(tab)
  }
}

const not_saved =
  "Your progression couldn’t be saved. It still plays, but your changes won’t outlast this page."

test "if saving fails the page says so and still plays, and the next save catches up" {
  tab = open_tab("/")
  keep(tab, cadence[..1])
  tab.set_storage_full(true)
  keep(tab, cadence[1..])
  expect tab.is_visible(not_saved) and kept(tab) == cadence
  tab.click("Play")
  wait(5s)
  expect heard() == dominant
  tab.set_storage_full(false)
  tab.click("1 second")
  expect not tab.is_visible(not_saved)
  tab.reload()
  expect kept(tab) == cadence
}

// A saved progression of one chord, with tiles at these places.
fn saved_with(places: [Text]) -> Text {
  `{"progression":{"chords":[{"tiles":[`
    + places.map(it => `{"place":` + it + "}").join(",")
    + "]}]}}"
}

test "a saved progression is read whole or not at all, and one that can't be read isn't erased" {
  tab = open_blank_tab()
  tab.store(:local, "progression", saved_with([`{}`, `{"wholes":1,"halves":-1}`]))
  tab.visit("/")
  expect kept(tab) == ["C4 C♯4"]
  for damaged in [
    "[",
    saved_with([]),
    saved_with([`{}`, `{}`]),
    saved_with([`{}`, `{"wholes":10}`]),
  ] {
    tab.store(:local, "progression", damaged, is_heard: false)
    tab.reload()
    expect kept(tab) == [] and tab.is_visible("Your saved progression couldn’t be read.")
    keep(tab, ["A4"])
    expect tab.stored(:local, "progression.unread") == damaged and tab.count(css(".trouble")) == 0

    // Otherwise the next copy would go under another key.
    tab.store(:local, "progression.unread", none)
  }
}

test "two tabs keep one progression, and neither one's Undo erases the other's work" {
  (first, second) = (open_tab("/"), open_tab("/"))
  keep(first, ["C4"])
  keep(second, ["D4"])
  expect kept(first) == ["C4", "D4"] and first.is_disabled("Undo")
  first.click("Play")
  wait(3s)
  second.click("Clear")
  expect kept(first) == [] and is_stopped(first) and lit(first) == ""
}

test "a tab that missed another's save doesn't write over it" {
  tab = open_tab("/")
  keep(tab, ["A4"])
  tab.click("Major")
  tab.store(:local, "progression", saved_with([`{"wholes":1}`]), is_heard: false)
  (button, left) = each(("Keep", "D4, C4 E4 G4"), ("Undo", "D4"), ("1 second", "D4"))
  tab.click(button)
  tab.reload()
  expect kept(tab).join(", ") == left
}

test "a tab that missed another's save looks for the twins of what was saved" {
  tab = open_tab("/")
  keep(tab, ["F♭♭4"])
  tab.store(:local, "progression", saved_with([`{"wholes":1}`]), is_heard: false)
  tab.click("Progression up a half step")
  expect kept(tab) == ["E♭4"] and not tab.is_visible(respelled)
}
