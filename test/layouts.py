#!/usr/bin/env python3
"""Types on keyboards from other countries, which a page test can't."""
import os
import sys
import unittest

sys.dont_write_bytecode = True
from support.chromium import Chromium, Tab


def setUpModule():
    global browser
    browser = Chromium(os.environ["SITE"])
    unittest.addModuleCleanup(browser.close)


class Layouts(unittest.TestCase):
    def setUp(self):
        self.tab = Tab(browser, "")
        self.addCleanup(self.tab.close)

    def press(self, typed, code):
        self.tab.key("keyDown", typed, code)
        self.tab.key("keyUp", typed, code)

    def texts(self, selector):
        return self.tab.run(f"[...document.querySelectorAll('{selector}')].map(it => it.textContent)")

    def test_a_german_keyboard_can_retune(self):
        self.press("+", "BracketRight")
        self.assertEqual(self.texts(".count strong"), ["17"])


unittest.main()
