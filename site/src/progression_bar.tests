import test_tabs { BrowserTab, css, open_tab, wait }
import ./helpers { FakeSpeaker, cadence, heard, keep, kept, kept_chord, lit }
import ./speaker { Speaker }

with test_tabs, Speaker = FakeSpeaker {}

fn chosen(tab: BrowserTab) -> List<Text> { tab.texts(css(".kept[aria-pressed=true]")) }

test "Keep adds what's sounding, held or not, and changes nothing that's heard" {
  tab = open_tab("/")
  expect tab.is_disabled("Keep") and kept(tab) == []
  for key in ["g", "w", "r"] { tab.key_down(key) }
  calls = Speaker.play.calls.size
  tab.click("Keep")
  tab.click("Keep")
  expect kept(tab) == ["C4 E4 G4", "C4 E4 G4"] and Speaker.play.calls.size == calls
  for key in ["g", "w", "r"] { tab.key_up(key) }
  expect heard() == "" and tab.is_disabled("Keep")
  expect tab.texts(css(".tally")) == ["2 of 16 chords kept."]
}

test "Keep leaves a demonstration running" {
  tab = open_tab("/")
  tab.click("One shape, any key")
  for _ in 0..3 {
    wait(1s)
    tab.click("Keep")
    wait(4s)
  }

  expect kept(tab) == ["C4 E4 G4", "F♯3 A♯3 C♯4", "G♭3 B♭3 D♭4"]
}

test "a kept chord keeps its spelling, and reads from its lowest note in each tuning" {
  tab = open_tab("/")
  keep(tab, ["D♭4 C♯4 B♯3"])
  expect kept(tab) == ["B♯3 C♯4 D♭4"]
  tab.click("17 notes")
  expect kept(tab) == ["B♯3 D♭4 C♯4"]
}

test "pressing a kept chord holds it, and it stays chosen while she plays something else" {
  tab = open_tab("/")
  keep(tab, cadence)
  tab.click("Hold")
  expect chosen(tab) == []
  tab.click(kept_chord(2))
  expect heard() == "261.6 349.2 440.0" and tab.attribute("Hold", "aria-pressed") == "true"
  tab.click("Up a whole step")
  expect lit(tab) == "D G B"
  for button in ["Minor", "19 notes", "Silence", "A third settles"] { tab.click(button) }
  expect chosen(tab) == ["C4 F4 A4"] and kept(tab) == cadence
}

test "pressing a kept chord ends a demonstration" {
  tab = open_tab("/")
  keep(tab, ["C4 E4"])
  tab.click("A third settles")
  tab.click(kept_chord(1))
  wait(30s)
  expect heard() == "261.6 329.6"
}

test "the strip is full with 16 chords, and says so" {
  tab = open_tab("/")
  tab.click("Major")
  for _ in 0..15 { tab.click("Keep") }
  expect tab.is_enabled("Keep") and tab.texts(css(".tally")) == ["15 of 16 chords kept."]
  tab.click("Keep")
  expect kept(tab).size == 16 and tab.is_disabled("Keep")
  expect tab.texts(css(".tally")) == ["The strip is full, with 16 chords."]
}
