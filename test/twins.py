#!/usr/bin/env python3
"""Tries moves to twins in the built page, with the largest progression."""
import sys
import unittest

sys.dont_write_bytecode = True
from support.notes import steps_of
from support.page_test import PageTest


class Twins(PageTest):
    def setUp(self):
        self.tab = self.open()

    def keep_16_of(self, is_wanted):
        self.tab.resize(1366, 1000)
        names = self.tab.tile_names()
        self.tab.click("Hold", *filter(is_wanted, names))
        self.tab.click(*["Keep"] * 16)
        self.assertEqual(len(self.tab.texts(".kept")), 16)

    def kept_notes(self):
        return " ".join(self.tab.texts(".kept")).split()

    def test_16_huge_chords_go_to_twins_and_keep_their_intervals_in_another_tuning(self):
        self.keep_16_of(lambda name: "♯" not in name and -12 < steps_of(name, 12) < 18)
        before = self.kept_notes()
        self.tab.click("Progression up a half step")
        pairs = list(zip(before, self.kept_notes(), strict=True))

        # C to C♯ is one step of 12, and five of 53.
        for notes, rise in [(12, 1), (53, 5)]:
            self.assertEqual({steps_of(b, notes) - steps_of(a, notes) for a, b in pairs}, {rise})

    def test_16_chords_of_every_tile_are_stuck(self):
        self.keep_16_of(lambda name: True)
        before = self.kept_notes()
        self.tab.click("Progression up a half step")
        self.assertIn("nothing moved", self.tab.texts(".toast")[0])
        self.assertEqual(self.kept_notes(), before)


unittest.main()
