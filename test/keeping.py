#!/usr/bin/env python3
"""Tries the built page with the largest progression, and in browsers that won't save or copy."""
import sys
import unittest

sys.dont_write_bytecode = True
from support.page_test import PageTest

LINK = "/?chords=C4.E4.G4-Cs4.Eb4&pace=1&notes=31"


class Keeping(PageTest):
    def open(self, script, address="/"):
        tab = super().open(script, address)
        tab.resize(1366, 1000)
        return tab

    def test_16_chords_of_every_tile_come_back_from_a_link_and_from_storage(self):
        tab = self.open("navigator.clipboard.writeText = async text => { window.copied = text }")
        names = tab.tile_names()
        tab.click("Hold", *names)
        tab.click(*["Keep"] * 16)
        strip = tab.texts(".kept")
        self.assertEqual([sorted(chord.split()) for chord in strip], [sorted(names)] * 16)
        self.assertEqual(self.open("").texts(".kept"), strip)

        tab.call("Page.bringToFront")  # A hidden tab gets no frames.
        tab.click("Copy link")
        tab.wait_for("window.copied")
        self.assertTrue(tab.run("copied").startswith(f"{tab.origin}/?chords="))
        address = tab.run("copied").removeprefix(tab.origin)
        tab.click("Clear")
        shared = self.open("", address)
        self.assertEqual(shared.texts(".kept"), strip)
        shared.click("1 second", "Play")
        shared.wait_for("document.querySelector('li:nth-child(2) [aria-current]')")
        self.assertEqual(len(shared.texts(".swatch")), 95)

    def test_16_chords_of_every_tile_are_asked_about_for_one_note_of_difference(self):
        tab = self.open("navigator.clipboard.writeText = async text => { window.copied = text }")
        names = tab.tile_names()
        tab.click("Hold", *names)
        tab.click(*["Keep"] * 16, "Copy link")
        tab.wait_for("window.copied")
        address = tab.run("copied").removeprefix(tab.origin)
        less_one = "".join(address.rsplit(".G5", 1))
        for link, asked in [(address, []), (less_one, ["Replace your 16 chords?"])]:
            shared = self.open("", link)
            shared.click("Make it mine")
            self.assertEqual(shared.texts("dialog h2"), asked)

    def test_with_no_storage_at_all_the_page_says_so_and_still_plays(self):
        tab = self.open("""Object.defineProperty(window, "localStorage", {
          get() { throw new DOMException("Access is denied.", "SecurityError") },
        })""")
        tab.click("Major", "Keep", "Minor", "Keep", "1 second", "Play")
        self.assertEqual(tab.texts(".kept"), ["C4 E4 G4", "C4 E♭4 G4"])
        self.assertIn("couldn’t be saved", tab.texts(".trouble")[0])
        tab.wait_for("document.querySelector('li:nth-child(2) [aria-current]')")

    def test_a_link_that_the_browser_wont_copy_is_shown_until_it_is_out_of_date(self):
        refuse = """delete Navigator.prototype.clipboard
          document.execCommand = () => false"""
        tab = self.open(refuse, LINK)
        tab.click("Copy link")
        field = "document.querySelector('.uncopied input')"
        tab.wait_for(field)
        self.assertEqual(tab.run(f"{field}.value"), tab.origin + LINK)
        self.assertEqual(tab.texts(".toast"), [])
        tab.click("19 notes")
        self.assertIsNone(tab.run(field))


unittest.main()
