import test_tabs { BrowserTab, css, open_tab, wait }
import ./helpers {
  FakeSpeaker, cadence, heard, is_holding, keep, kept, kept_chord, lit, progression_is_stuck,
  respelled,
}
import ./speaker { Speaker }

with test_tabs, Speaker = FakeSpeaker {}

fn chosen(tab: BrowserTab) -> List<Text> { tab.texts(css(".kept[aria-pressed=true]")) }

test "Keep adds what's sounding, held or not, and changes nothing that's heard" {
  tab = open_tab("/")
  expect tab.is_disabled("Keep") and kept(tab) == []
  for key in ["g", "w", "r"] { tab.key_down(key) }
  calls = Speaker.play.calls.size
  tab.click("Keep")
  tab.click("Keep")
  expect kept(tab) == ["C4 E4 G4", "C4 E4 G4"] and Speaker.play.calls.size == calls
  for key in ["g", "w", "r"] { tab.key_up(key) }
  expect heard() == "" and tab.is_disabled("Keep")
  expect tab.texts(css(".tally")) == ["2 of 16 chords kept."]
}

test "Keep leaves a demonstration running" {
  tab = open_tab("/")
  tab.click("One shape, any key")
  for _ in 0..3 {
    wait(1s)
    tab.click("Keep")
    wait(4s)
  }

  expect kept(tab) == ["C4 E4 G4", "F♯3 A♯3 C♯4", "G♭3 B♭3 D♭4"]
}

test "a kept chord keeps its spelling, and reads from its lowest note in each tuning" {
  tab = open_tab("/")
  keep(tab, ["D♭4 C♯4 B♯3"])
  expect kept(tab) == ["B♯3 C♯4 D♭4"]
  tab.click("17 notes")
  expect kept(tab) == ["B♯3 D♭4 C♯4"]
}

test "pressing a kept chord holds it, and it stays chosen while she plays something else" {
  tab = open_tab("/")
  keep(tab, cadence)
  tab.click("Hold")
  expect chosen(tab) == []
  tab.click(kept_chord(2))
  expect heard() == "261.6 349.2 440.0" and is_holding(tab)
  tab.click("Up a whole step")
  expect lit(tab) == "D G B"
  for button in ["Minor", "19 notes", "Silence", "A third settles"] { tab.click(button) }
  expect chosen(tab) == ["C4 F4 A4"] and kept(tab) == cadence
}

test "pressing a kept chord ends a demonstration" {
  tab = open_tab("/")
  keep(tab, ["C4 E4"])
  tab.click("A third settles")
  tab.click(kept_chord(1))
  wait(30s)
  expect heard() == "261.6 329.6"
}

test "the strip is full with 16 chords, and says so" {
  tab = open_tab("/")
  tab.click("Major")
  for _ in 0..15 { tab.click("Keep") }
  expect tab.is_enabled("Keep") and tab.texts(css(".tally")) == ["15 of 16 chords kept."]
  tab.click("Keep")
  expect kept(tab).size == 16 and tab.is_disabled("Keep")
  expect tab.texts(css(".tally")) == ["The strip is full, with 16 chords."]
}

test "the chosen chord is replaced and shifted, and Undo brings back what Clear took" {
  tab = open_tab("/")
  keep(tab, cadence)
  tab.click(kept_chord(2))
  for button in ["Minor", "Replace", "Earlier"] { tab.click(button) }
  edited: List<Text> = ["C4 E♭4 G4", "C4 E4 G4", "B3 D4 G4"]
  expect kept(tab) == edited and chosen(tab) == ["C4 E♭4 G4"]
  tab.click("Clear")
  expect kept(tab) == [] and tab.is_disabled("Play") and heard() == "261.6 311.1 392.0"
  tab.click("Undo")
  expect kept(tab) == edited
  for _ in 0..13 { tab.click("Keep") }
  expect kept(tab).size == 16 and tab.is_disabled("Keep")
  expect tab.is_visible("The strip is full, with 16 chords.")
}

fn enabled_edits(tab: BrowserTab) -> Text {
  "Keep Replace Earlier Later Remove Undo Clear".words()
    .list()
    .filter(it => tab.is_enabled(it))
    .join(" ")
}

test "just the edits that can be made are enabled" {
  tab = open_tab("/")
  expect enabled_edits(tab) == ""
  keep(tab, cadence)
  expect enabled_edits(tab) == "Undo Clear"
  tab.click(kept_chord(1))
  expect enabled_edits(tab) == "Keep Replace Later Remove Undo Clear"
  tab.click("Silence")
  tab.click("Later")
  expect enabled_edits(tab) == "Earlier Later Remove Undo Clear"
  tab.click("Later")
  expect enabled_edits(tab) == "Earlier Remove Undo Clear"
  tab.click("Remove")
  expect enabled_edits(tab) == "Undo Clear" and kept(tab) == ["C4 F4 A4", "B3 D4 G4"]
}

test "Undo takes back one edit at a time, and changes nothing that's heard" {
  tab = open_tab("/")
  keep(tab, cadence)
  tab.click(kept_chord(2))
  var earlier = [kept(tab)[..0], kept(tab)[..1], kept(tab)[..2]].map(it => it.join(", "))
  tab.click("Seventh")
  for button in ["Replace", "Later", "Keep", "Remove", "Clear"] {
    earlier.push(kept(tab).join(", "))
    tab.click(button)
  }

  for strip in reverse earlier {
    tab.click("Undo")
    expect kept(tab).join(", ") == strip and heard() == "261.6 329.6 392.0 466.2"
  }

  expect tab.is_disabled("Undo")
}

test "replacing a chord with itself leaves nothing to undo, in whatever order it was played" {
  tab = open_tab("/")
  keep(tab, ["G4 C4 E4"])
  tab.click(kept_chord(1))
  for button in ["Major", "Replace", "Undo"] { tab.click(button) }
  expect kept(tab) == []
}

test "the whole progression moves, or none of it does and the page says why" {
  tab = open_tab("/")
  expect tab.is_disabled("Progression up a whole step")
  keep(tab, cadence)
  tab.click("Progression up a whole step")
  expect kept(tab) == ["D4 F♯4 A4", "D4 G4 B4", "C♯4 E4 A4"]
  keep(tab, ["C5 E5 G5"])
  expect not tab.is_visible(progression_is_stuck)
  tab.click("Progression up a whole step")
  expect kept(tab) == ["D4 F♯4 A4", "D4 G4 B4", "C♯4 E4 A4", "C5 E5 G5"]
  expect tab.is_visible(progression_is_stuck)
  tab.click("Undo")
  tab.click("Undo")
  expect kept(tab) == cadence
}

test "each of the strip's arrows goes its own way, and leaves the held chord and the choice alone" {
  tab = open_tab("/")
  keep(tab, ["C4 E4", "B3"])
  tab.click(kept_chord(1))
  for (way, moved) in [
    ("up a half step", "D♭4 F4, C4"),
    ("down a whole step", "C♭4 E♭4, B♭3"),
    ("down a half step", "B♭3 D4, A3"),
    ("up a whole step", "C4 E4, B3"),
  ] {
    tab.click("Progression {way}")
    expect kept(tab).join(", ") == moved and chosen(tab) == kept(tab)[..1] and lit(tab) == "C4 E"
  }
}

test "when one chord runs out of names, the others go to twins with it" {
  tab = open_tab("/")
  keep(tab, cadence)
  for _ in 0..2 { tab.click("Progression up a half step") }
  expect kept(tab) == ["E♭♭4 G♭4 B♭♭4", "E♭♭4 A♭♭4 C♭5", "D♭4 F♭4 B♭♭4"]
  tab.click("Progression up a half step")
  expect kept(tab) == ["E♭4 G4 B♭4", "E♭4 A♭4 C5", "D4 F4 B♭4"] and tab.is_visible(respelled)
}

test "a note's sharps or flats count once for each chord that has it" {
  tab = open_tab("/")
  keep(tab, ["G♭♭4", "F♭♭4", "C♭4", "C♭4"])
  tab.click("Progression up a half step")
  expect kept(tab) == ["G♭4", "F♭4", "C4", "C4"]
}

test "the strip's twins are those of the tuning that's in use, and without one nothing moves" {
  tab = open_tab("/")
  keep(tab, ["F♭♭4"])
  for button in ["53 notes", "Progression up a half step"] { tab.click(button) }
  expect kept(tab) == ["F♭♭4"]
    and tab.is_visible(progression_is_stuck)
    and not tab.is_visible(respelled)
  for button in ["31 notes", "Progression up a half step"] { tab.click(button) }
  expect kept(tab) == ["E♯4"]
  for _ in 0..2 { tab.click("Undo") }
  expect kept(tab) == []
}
