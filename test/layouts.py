#!/usr/bin/env python3
"""Types on keyboards from other countries, which a page test can't."""
import sys
import unittest

sys.dont_write_bytecode = True
from support.page_test import PageTest

# What each keyboard types at the places of a US one's W, R, G, [ and ].
LAYOUTS = {
    "US": ["w", "r", "g", "[", "]"],
    "German": ["w", "r", "g", "ü", "+"],
    "French": ["z", "r", "g", "Dead", "$"],
    "Swedish": ["w", "r", "g", "å", "Dead"],
    "Russian": ["ц", "к", "п", "х", "ъ"],
    "Dvorak": [",", "p", "i", "/", "="],
}


class Layouts(PageTest):
    def setUp(self):
        self.tab = self.open()

    def press(self, typed, code):
        self.tab.key("keyDown", typed, code)
        self.tab.key("keyUp", typed, code)

    def test_a_german_keyboard_can_retune(self):
        self.press("+", "BracketRight")
        self.assertEqual(self.tab.texts(".count strong"), ["17"])

    def test_on_every_keyboard_the_same_places_play_a_chord_and_retune_it(self):
        for name, (w, r, g, fewer, more) in LAYOUTS.items():
            with self.subTest(name):
                self.tab.click("19 notes")
                chord = [(w, "KeyW"), (r, "KeyR"), (g, "KeyG")]
                for typed, code in chord:
                    self.tab.key("keyDown", typed, code)
                self.press(more, "BracketRight")
                self.assertEqual(self.tab.texts(".count strong"), ["22"])
                self.press(fewer, "BracketLeft")
                self.assertEqual(self.tab.texts(".count strong"), ["19"])
                self.assertEqual(self.tab.texts(".swatch"), ["C4", "E4", "G4"])
                for typed, code in chord:
                    self.tab.key("keyUp", typed, code)

    def test_a_bracket_that_has_a_key_elsewhere_does_what_it_says(self):
        """A Japanese keyboard has its [ where a US one has ]."""
        self.press("]", "Backslash")
        self.assertEqual(self.tab.texts(".count strong"), ["17"])
        self.press("[", "BracketRight")
        self.assertEqual(self.tab.texts(".count strong"), ["12"])


unittest.main()
