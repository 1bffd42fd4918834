import test_tabs { css, open_tab }
import ./helpers { FakeSpeaker, heard, part }
import ./speaker { Speaker }

with test_tabs, Speaker = FakeSpeaker {}

test "the tiles can be labeled with how far they are from pure" {
  tab = open_tab("/")
  tab.click("Cents off pure")
  expect ["C4", "E4", "E♭4", "G3"].flat_map(name => tab.texts(part(name, "detail")))
    == ["0", "+14", "−16", "−2"]
  tab.click("19 notes")
  expect ["C4", "E4", "E♭4", "G3"].flat_map(name => tab.texts(part(name, "detail")))
    == ["0", "−7", "0", "−7"]
}

test "the natural Cs read C3, C4 and C5 under every label, and while one sounds" {
  tab = open_tab("/")
  tab.click("Major")
  for choice in Label.all {
    tab.click(choice.title)
    expect ["C3", "C4", "C5", "C♯4", "B♯3"].flat_map(name => tab.texts(part(name, "name")))
      == ["C3", "C4", "C5", "C♯", "B♯"]
    expect tab.texts(css(".raised .name")) == ["C4", "E", "G"]
  }
}

test "the key that a tile is labeled with plays it" {
  tab = open_tab("/")
  tab.click("Computer key")
  expect tab.texts(part("A4", "detail")) == ["H"]
  tab.key_down("h")
  expect heard() == "440.0"
}

test "the sound and the volume change under a held chord" {
  tab = open_tab("/")
  tab.click("Major")
  tab.click("Reed")
  expect Speaker.play.calls.last()?.args.timbre == :reed
  tab.type("Volume", "25")
  expect Speaker.play.calls.last()?.args.volume == 0.25
  expect heard() == "261.6 329.6 392.0"
}
