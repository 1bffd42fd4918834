import test_tabs { BrowserTab, css, open_tab }

with test_tabs

fn part(name: Str, class: Str) -> Text { css(".tile[aria-label='{name}'] .{class}") }

test "the page opens on twelve notes, where C♯ and D♭ are one step" {
  tab = open_tab("/")
  expect tab.texts(part("C♯4", "detail")) == ["1"]
  expect tab.texts(part("D♭3", "detail")) == ["1"]
  expect tab.texts(part("B3", "detail")) == ["11"]
  expect tab.attribute(part("C♯4", "deep"), "style") == tab.attribute(part("D♭3", "deep"), "style")
  expect tab.attribute(part("C♯4", "deep"), "style") != tab.attribute(part("D4", "deep"), "style")
}
