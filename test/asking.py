#!/usr/bin/env python3
"""Presses Make it mine twice in the built page, just where the yes to its question appears."""
import sys
import time
import unittest

sys.dont_write_bytecode = True
from support.page_test import PageTest
from support.phone import Phone


class DoublePress(PageTest):
    def setUp(self):
        laptop = self.open()
        laptop.resize(1366, 1000)
        laptop.click("Major", "Keep")
        self.tab = tab = self.open(address="/?chords=D4-E4&pace=1&notes=19", kind=Phone)
        tab.scroll_to("Make it mine", 100)
        tab.click("Make it mine")
        tab.finish_animations()
        yes = tab.box_of("Replace mine")
        tab.click("Cancel")
        tab.scroll_to("Make it mine", yes["top"] + 15)
        self.spot = {"x": yes["left"] + 10, "y": yes["top"] + 15}
        time.sleep(1)

    def assert_still_asking(self):
        self.assertEqual(self.tab.texts("dialog h2"), ["Replace your 1 chord?"])
        under = "document.elementFromPoint({x}, {y}).textContent".format(**self.spot)
        self.assertEqual(self.tab.run(under), "Replace mine")

    def tap_twice(self):
        # The taps carry their own times, so that they're a double one even on a slow machine.
        finger, now = {"id": 0, **self.spot}, time.time()
        for step, kind in enumerate(["touchStart", "touchEnd"] * 2):
            self.tab.call(
                "Input.dispatchTouchEvent", type=kind, touchPoints=[finger], timestamp=now + 0.07 * step
            )
            self.tab.settle()

    def test_a_double_click_is_not_a_yes(self):
        now = time.time()
        for count in [1, 2]:
            for kind in ["mousePressed", "mouseReleased"]:
                self.tab.call(
                    "Input.dispatchMouseEvent",
                    type=kind,
                    button="left",
                    clickCount=count,
                    timestamp=now + 0.1 * count,
                    **self.spot,
                )
            self.tab.settle()
        self.assert_still_asking()

    def test_a_double_tap_is_not_a_yes(self):
        self.tap_twice()
        self.assert_still_asking()

    def test_a_spare_fingers_double_tap_is_not_a_yes(self):
        self.tab.down({"x": 4, "y": 300}, finger=1)
        self.tap_twice()
        self.assert_still_asking()


unittest.main()
