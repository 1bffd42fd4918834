import test_tabs { css, open_tab }
import ./helpers { FakeSpeaker }
import ./speaker { Speaker }

with test_tabs, Speaker = FakeSpeaker {}

test "the keys that the guide names make a major chord" {
  tab = open_tab("/")
  expect tab.has_text(css(".guide"), "W, R and G make a major chord")
  for key in ["w", "r", "g"] { tab.key_down(key) }
  expect tab.attribute("Major", "aria-pressed") == "true"
}

test "the guide says what twins are" {
  expect open_tab("/").texts(css(".guide b")).has("Twins are stars with the very same pitch,")
}
