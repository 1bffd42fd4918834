#!/usr/bin/env python3
"""Checks in pictures of the built page that a chord's line shows, and leaves the names clear."""
import json
import sys
import unittest

sys.dont_write_bytecode = True
from support.page_test import PageTest, script_from

EYE = script_from("eye.js")


class Line(PageTest):
    def setUp(self):
        self.tab = self.open(EYE)
        self.tab.resize(1600, 1100)

    def restyle(self, rules):
        self.tab.run(f"""{{
          const sheet = new CSSStyleSheet()
          sheet.replaceSync({json.dumps(rules)})
          document.adoptedStyleSheets = [sheet]
        }}""")

    def screenshots(self, rules=""):
        """Of the whole page, of the page without the line, and of that without any writing."""
        found = []
        for hidden in ["nothing", "polyline", "polyline, .face text"]:
            self.restyle(f"{rules} {hidden} {{ visibility: hidden }}")
            found.append(self.tab.screenshot())
        self.restyle("")
        return found

    def assert_line_shows_and_spares_the_names(self):
        screenshots = self.screenshots()
        self.assertEqual(self.tab.run(f"eye.struckOut({screenshots})"), [])
        self.assertGreater(min(self.tab.run(f"eye.lineShowing({screenshots[:2]})")), 15)

    def test_the_line_through_c_major_spares_the_d(self):
        self.tab.click("Major")
        self.assert_line_shows_and_spares_the_names()

    def test_a_line_that_is_level_steep_or_long_shows_and_spares_the_names(self):
        self.tab.click("Hold")
        for chord in ["C3 C5", "B♯♯3 F♭♭4", "A♯♯2 A♭♭5", "D♭♭3 E♯♯3 G♭4 F♯♯5"]:
            with self.subTest(chord):
                self.tab.click(*chord.split())
                self.assert_line_shows_and_spares_the_names()
                self.tab.click("Silence")

    def test_no_line_could_touch_any_name_or_label(self):
        """A line that's as wide as the keyboard goes wherever any chord's could."""
        self.tab.click("Hold", "C3", "C5")
        wide = "polyline { stroke-width: 3000 !important; stroke-linecap: square }"
        for label in ["Step", "Cents off pure", "Computer key"]:
            for notes in [19, 53]:
                with self.subTest(label=label, notes=notes):
                    self.tab.click(label, f"{notes} notes")
                    self.assertEqual(self.tab.run(f"eye.struckOut({self.screenshots(wide)})"), [])


unittest.main()
