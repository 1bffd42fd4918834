import test_tabs { BrowserTab, css, open_tab }
import ./helpers { FakeSpeaker }
import ./speaker { Speaker }

with test_tabs, Speaker = FakeSpeaker {}

fn turn(tab: BrowserTab, selector: Str) -> Text? { tab.attribute(css(selector), "style") }

test "C♯ and D♭ lie on one spoke of twelve, and on two of nineteen" {
  tab = open_tab("/")
  expect tab.count(css(".step")) == 12 and tab.texts(css(".size")) == ["100.0¢"]
  expect turn(tab, "[data-name='C♯']") == "rotate: 30deg;"
  expect turn(tab, "[data-name='D♭']") == "rotate: 30deg;"
  tab.click("19 notes")
  expect tab.count(css(".step")) == 19 and tab.texts(css(".size")) == ["63.2¢"]
  expect turn(tab, "[data-name='C♯']") == "rotate: 18.95deg;"
  expect turn(tab, "[data-name='D♭']") == "rotate: 37.89deg;"
}

test "a note has a needle, and the pure ratios are marked from it" {
  tab = open_tab("/")
  tab.key_down("e")
  expect turn(tab, ".needle") == "rotate: 60deg;"

  // D is at 200 cents, and a pure fifth is 701.955 more.
  expect tab.attribute(css(".pure", text: "3:2"), "style") == "rotate: 270.59deg;"
}

test "the steps that no tile reaches are hollow" {
  tab = open_tab("/")
  tab.click("53 notes")
  expect tab.count(css(".step.unreached")) == 53 - 35
}
