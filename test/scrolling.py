#!/usr/bin/env python3
"""Scrolls the built page under a mouse that's playing it."""
import sys
import unittest

sys.dont_write_bytecode = True
from support.page_test import PageTest


class Wheel(PageTest):
    def notes_after_scrolling(self, *buttons):
        tab = self.open()
        tab.click(*buttons)
        tab.press("E4")
        tab.mouse("mouseMoved", tab.pointer)
        tab.call("Input.dispatchMouseEvent", type="mouseWheel", deltaX=0, deltaY=120, **tab.pointer)
        tab.wait_for("scrollY == 120")
        for _ in range(10):
            tab.settle()
        return tab.texts(".swatch")

    def test_it_doesnt_change_the_note_under_the_mouse(self):
        self.assertEqual(self.notes_after_scrolling(), ["E4"])

    def test_it_doesnt_carry_a_held_chord(self):
        self.assertEqual(self.notes_after_scrolling("Major"), ["C4", "E4", "G4"])


unittest.main()
