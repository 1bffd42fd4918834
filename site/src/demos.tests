import test_tabs { css, open_tab, wait }
import ./helpers { FakeSpeaker, heard, lit }
import ./speaker { Speaker }

with test_tabs, Speaker = FakeSpeaker {}

test "a demonstration plays its scenes, and then falls silent" {
  tab = open_tab("/")
  tab.click("A third settles")
  expect heard() == "261.6 329.6" and tab.has_text(css(".remark"), "14 cents wide")
  wait(11s)
  expect heard() == "261.6 327.2" and tab.has_text(css(".remark"), "within a cent")
  wait(5s)
  expect heard() == "" and tab.attribute("Hold", "aria-pressed") == "false"
  expect tab.attribute("A third settles", "aria-pressed") == "false"
}

test "a player who retunes or moves the chord takes over, and keeps it" {
  tab = open_tab("/")
  tab.click("One shape, any key")
  tab.click(each("22 notes", "Up a whole step"))
  left = heard()
  expect tab.attribute("One shape, any key", "aria-pressed") == "false"
  wait(30s)
  expect heard() == left and left != ""
}

test "Silence ends a demonstration, and so does its own button" {
  tab = open_tab("/")
  tab.click("Sharps leave flats")
  tab.click(each("Silence", "Sharps leave flats"))
  wait(6s)
  expect heard() == "" and tab.texts(css(".count strong")) == ["12"]
}

test "one demonstration replaces another" {
  tab = open_tab("/")
  tab.click("Sharps leave flats")
  wait(4s)
  tab.click("A seventh locks")
  wait(4s)
  expect lit(tab) == "C E G B♭" and tab.texts(css(".count strong")) == ["12"]
}
