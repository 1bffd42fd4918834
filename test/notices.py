#!/usr/bin/env python3
"""Brings up each of the arrows' notices in the built page, and scrolls the arrows past it."""
import sys
import unittest

sys.dont_write_bytecode = True
from support.page_test import PageTest
from support.phone import Phone

SCREENS = [(320, 568), (375, 667), (390, 844), (667, 375), (1366, 768)]

# The page's timers never come, so that a notice stays to be looked at.
NO_HURRY = """{
  const soon = setTimeout
  window.setTimeout = (run, delay = 0) => delay < 1000 ? soon(run, delay) : 0
}"""

FAULTS = """(() => {
  const faults = new Set()
  const notices = [...document.querySelectorAll(".toast:not([data-kind=error])")]
  if (notices.length == 0) faults.add("it's missing")
  for (const notice of notices) {
    const box = notice.getBoundingClientRect()
    if (box.left < 0 || box.top < 0 || box.right > innerWidth || box.bottom > innerHeight) {
      faults.add("it's out of sight")
    }
    for (const other of document.querySelectorAll(".arrow, .toast")) {
      const { left, right, top, bottom } = other.getBoundingClientRect()
      const meets = left < box.right && box.left < right && top < box.bottom && box.top < bottom
      if (meets && other != notice) faults.add(other.ariaLabel ? "it hides an arrow" : "it meets another")
    }
    for (let x = box.left + 4; x < box.right; x += 12) {
      const pressed = document.elementFromPoint(x, box.top + box.height / 2)
      if (notice.contains(pressed)) faults.add("it takes a press")
    }
  }
  return [...faults]
})()"""


class Notices(PageTest):
    def keep_major(self, address="/"):
        self.tab = self.open(NO_HURRY, address, kind=Phone)
        self.tab.push("Major", "Keep")

    def assert_clear(self, words, last_press):
        tab = self.tab
        tiles = "document.querySelector('#field').getBoundingClientRect().top + scrollY"
        before = tab.run(tiles)
        last_press()
        self.assertEqual(tab.run(tiles), before)
        self.assertIn(words, " ".join(tab.texts(".toast")))
        tab.finish_animations()
        for width, height in SCREENS:
            tab.resize(width, height)
            for y in range(height + 100, -500, -45):
                tab.scroll_to("Up a half step", y)
                tab.settle()
                self.assertEqual(tab.run(FAULTS), [], f"at {width} by {height}, with arrows at {y}")

    def test_the_held_chord_goes_to_twins(self):
        self.keep_major()
        self.tab.push(*["Up a half step"] * 3)
        self.assert_clear("Changed the spelling", lambda: self.tab.push("Up a half step"))

    def test_an_arrow_key_is_stuck_again_and_again(self):
        def press_right():
            for _ in range(4):
                self.tab.key("keyDown", "ArrowRight", "ArrowRight")

        self.keep_major()
        self.tab.push(*["Up a whole step"] * 6)
        self.assert_clear("take the chord off", press_right)

    def test_the_progression_is_stuck(self):
        self.keep_major()
        self.tab.push("53 notes", *["Progression up a half step"] * 3)
        self.assert_clear("nothing moved", lambda: self.tab.push("Progression up a half step"))

    def test_the_progression_goes_to_twins_while_a_links_refusal_shows(self):
        self.keep_major("/?chords=C4")
        self.tab.push(*["Progression up a half step"] * 3)
        self.assert_clear("Changed the spelling", lambda: self.tab.push("Progression up a half step"))


unittest.main()
