import test_tabs { css, open_tab, wait }
import ./helpers {
  FakeSpeaker, cadence, heard, is_shared, keep, kept, kept_chord, open_with_a4_kept,
  pitches_by_name, short_link, tuning_and_pace,
}
import ./speaker { Speaker }

with test_tabs, Speaker = FakeSpeaker {}

const cadence_link = "/?chords=C4.E4.G4-C4.F4.A4-B3.D4.G4&pace=1&notes=31"

test "Copy link gives the progression, its pace and the tuning that she hears" {
  tab = open_tab("/")
  expect tab.is_disabled("Copy link")
  keep(tab, cadence)
  for button in ["31 notes", "1 second", "Play"] { tab.click(button) }
  tab.type("Notes in the octave", "13")
  tab.click("Copy link")
  copied = tab.copied() else panic("it was copied")
  expect copied.starts_with("http") and copied.ends_with(cadence_link)
  expect tab.is_visible("Link copied.") and tab.is_visible("Stop") and not is_shared(tab)
}

test "a link opens in silence, and can be played and edited before going back to hers" {
  tab = open_with_a4_kept(cadence_link)
  expect kept(tab) == cadence
    and tuning_and_pace(tab) == "31, 1 s"
    and heard() == ""
    and is_shared(tab)
  expect tab.is_disabled("Undo")
  tab.click("Play")
  wait(1.5s)
  expect heard() == "261.6 349.9 437.5"
  for target in ["Stop", kept_chord(1), "Remove"] { tab.click(target) }
  expect kept(tab) == cadence[1..]
  tab.click("Back to mine")
  expect kept(tab) == ["A4"] and tuning_and_pace(tab) == "31, 2 s" and not is_shared(tab)
  expect tab.is_disabled("Undo")
  tab.reload()
  expect kept(tab) == ["A4"] and not is_shared(tab)
}

test "Back to mine stops a shared progression that's playing" {
  tab = open_with_a4_kept(cadence_link)
  tab.click("Play")
  wait(2.5s)
  tab.click("Back to mine")
  expect heard() == "" and tab.is_visible("Play")
}

test "nothing that's done to a shared progression touches what she has saved" {
  tab = open_with_a4_kept(cadence_link)
  saved = tab.stored(:local, "progression")
  for target in [
    kept_chord(2)[..], "Keep", "Minor", "Replace", "Earlier", "Later", "Remove", "4 seconds",
    "Progression up a half step", "Copy link", "Play", "Stop", "Clear", "Undo",
  ] {
    tab.click(target)
    expect tab.stored(:local, "progression") == saved and is_shared(tab)
  }

  tab.reload()
  expect kept(tab) == cadence and is_shared(tab)
  tab.visit("/")
  expect kept(tab) == ["A4"] and tuning_and_pace(tab) == "12, 2 s"
}

test "a shared progression goes to twins without touching what she has saved" {
  tab = open_with_a4_kept("/?chords=Fbb4.Cbb5&pace=2&notes=19")
  saved = tab.stored(:local, "progression")
  tab.click("Progression up a half step")
  expect kept(tab) == ["F4 C5"] and is_shared(tab) and tab.stored(:local, "progression") == saved
}

test "Make it mine saves the progression and its pace" {
  tab = open_with_a4_kept(cadence_link)
  for button in ["Make it mine", "Replace mine"] { tab.click(button) }
  expect kept(tab) == cadence and not is_shared(tab)
  tab.reload()
  expect kept(tab) == cadence and tuning_and_pace(tab) == "12, 1 s" and not is_shared(tab)
}

test "Undo takes back Make it mine, and brings back her newest chords from any tab" {
  tab = open_with_a4_kept(cadence_link)
  tab.click("Progression up a whole step")
  other = open_tab("/")
  keep(other, ["B4"])
  expect kept(tab)[0] == "D4 F♯4 A4" and is_shared(tab)
  for button in ["Make it mine", "Replace mine"] { tab.click(button) }
  expect kept(other) == kept(tab) and kept(tab)[0] == "D4 F♯4 A4"
  tab.click("Undo")
  expect kept(tab) == ["A4", "B4"] and kept(other) == kept(tab) and tab.is_disabled("Undo")
}

test "Undo after Make it mine brings back her chords but not her pace, and that's saved" {
  tab = open_tab("/")
  for button in ["Major", "Keep"] { tab.click(button) }
  tab.visit(short_link)
  for button in ["Make it mine", "Replace mine", "Undo"] { tab.click(button) }
  expect kept(tab) == ["C4 E4 G4"] and tuning_and_pace(tab) == "19, 1 s"
  tab.reload()
  expect kept(tab) == ["C4 E4 G4"] and tuning_and_pace(tab) == "12, 1 s"
}

test "a shared progression goes on looping as she makes it hers, and its address goes" {
  tab = open_tab("/")
  for button in ["Major", "Keep"] { tab.click(button) }
  tab.visit(short_link)
  for button in ["Play", "Make it mine", "Replace mine"] { tab.click(button) }
  expect not is_shared(tab) and tab.address() == "/"
  wait(0.5s)
  for name in ["D4", "E4", "D4"] {
    expect heard() == pitches_by_name([name], 19)
    wait(1s)
  }
}

test "a bad link is refused whole with its reason, and her own progression shows" {
  tab = open_with_a4_kept("/")
  unreadable = "It can’t be read, and may have been cut short or altered."
  for (bad, reason) in [
    (
      cadence_link.replace("=31", "=13"),
      "With 13 notes the closest fifth is 738 cents. That’s so wide that half steps run backward, and F would be lower than E.",
    ),
    (cadence_link.replace("=31", "=99"), "An octave here has from 5 to 72 notes."),
    (cadence_link.replace("D4", "D6"), "It has a note that’s off the keyboard."),
    (cadence_link.replace("B3", "C4-".repeat(14) + "B3"), "It has more than 16 chords."),
    (cadence_link.replace("D4", "%FF%"), unreadable),
    (cadence_link.replace("&pace=1&notes=31", ""), unreadable),
  ] {
    tab.visit(bad)
    wait(1m)
    expect tab.is_visible("That link was refused. {reason}")
    expect kept(tab) == ["A4"] and tuning_and_pace(tab) == "12, 2 s" and not is_shared(tab)
  }
}

test "what another site adds to an address is ignored" {
  tab = open_with_a4_kept("/?from=mail")
  expect kept(tab) == ["A4"] and tab.count(css(".toast")) == 0
  tab.visit("{cadence_link}&from=mail")
  expect kept(tab) == cadence
}
