import test_tabs { css, open_tab, wait }
import ./helpers { FakeSpeaker, heard, lit }
import ./speaker { Speaker }

with test_tabs, Speaker = FakeSpeaker {}

test "a demonstration plays its scenes, and then falls silent" {
  tab = open_tab("/")
  tab.click("A third settles")
  expect heard() == "261.6 329.6" and tab.has_text(css(".remark"), "14 cents wide")
  wait(11s)
  expect heard() == "261.6 327.2" and tab.has_text(css(".remark"), "within a cent")
  wait(5s)
  expect heard() == "" and tab.attribute("Hold", "aria-pressed") == "false"
  expect tab.attribute("A third settles", "aria-pressed") == "false"
}

test "a player who retunes or moves the chord takes over, and keeps it" {
  tab = open_tab("/")
  tab.click("One shape, any key")
  tab.click(each("22 notes", "Up a whole step"))
  left = heard()
  expect tab.attribute("One shape, any key", "aria-pressed") == "false"
  wait(30s)
  expect heard() == left and left != ""
}

test "Silence ends a demonstration, and so does its own button" {
  tab = open_tab("/")
  tab.click("Sharps leave flats")
  tab.click(each("Silence", "Sharps leave flats"))
  wait(6s)
  expect heard() == "" and tab.texts(css(".count strong")) == ["12"]
}

test "one demonstration replaces another" {
  tab = open_tab("/")
  tab.click("Sharps leave flats")
  wait(4s)
  tab.click("A seventh locks")
  wait(4s)
  expect lit(tab) == "C E G B♭" and tab.texts(css(".count strong")) == ["12"]
}

test "pressing the tuning that a demonstration is playing ends it, and stays there" {
  tab = open_tab("/")
  tab.click("A third settles")
  wait(2s)
  tab.click("12 notes")
  expect tab.attribute("A third settles", "aria-pressed") == "false"
  expect tab.texts(css(".remark"))[0].starts_with("The piano’s tuning.")
  wait(30s)
  expect tab.texts(css(".count strong")) == ["12"] and heard() == "261.6 329.6"
}

test "pressing the chord that a demonstration is playing ends it, and keeps the chord" {
  tab = open_tab("/")
  tab.click("One shape, any key")
  wait(2s)
  tab.click("Major")
  wait(30s)
  expect tab.texts(css(".count strong")) == ["19"] and heard() == "261.6 325.6 390.8"
  expect tab.attribute("Hold", "aria-pressed") == "true"
}

test "a change of sound leaves a demonstration running" {
  tab = open_tab("/")
  tab.click("A third settles")
  tab.click("Reed")
  wait(6s)
  expect tab.texts(css(".count strong")) == ["19"]
}
