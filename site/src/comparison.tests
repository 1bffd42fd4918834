import test_tabs { css, in_row, open_tab }
import ./helpers { FakeSpeaker, heard, lit }
import ./speaker { Speaker }

with test_tabs, Speaker = FakeSpeaker {}

test "the table starts with the piano, and sorts by the size of a miss" {
  tab = open_tab("/")
  expect tab.texts(css("tbody tr:has(.entry)"))[0] == "12 G −2.0 E +13.7 E♭ −15.6 B♭ +31.2"
  tab.click("Fifth 3:2")
  expect tab.texts(css("tbody strong"))[..3] == ["53", "65", "41"]
}

test "an entry plays its interval in its tuning, until it's pressed again" {
  tab = open_tab("/")
  tab.click(in_row("22", "D♯ −4.5"))
  expect lit(tab) == "C4 D♯" and heard() == "261.6 326.2"
  tab.click(in_row("22", "D♯ −4.5"))
  expect heard() == ""
}

test "each column sorts by its own interval" {
  tab = open_tab("/")

  // 38 and 57 have the same tiles as 19, and 52 the same as 26.
  tab.click("Minor third 6:5")
  expect tab.texts(css("tbody strong"))[..3].sorted() == ["19", "38", "57"]
  tab.click("Seventh 7:4")
  expect tab.texts(css("tbody strong"))[..2].sorted() == ["26", "52"]
  tab.click("Major third 5:4")
  expect tab.texts(css("tbody strong"))[..2].sorted() == ["31", "62"]
}
