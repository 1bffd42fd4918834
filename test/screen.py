#!/usr/bin/env python3
"""Takes pictures of the built page in Chromium, and checks their pixels.

A page test can only see each element's own style, and not what the style sheets make of it.
"""
import itertools
import math
import random
import sys
import unittest

sys.dont_write_bytecode = True
from support.notes import fifth_of, steps_of
from support.page_test import PageTest, script_from

EYE = script_from("eye.js")

# These are distances in Oklab. The first is about the least that people notice.
NOTICEABLE = 0.02
UNNOTICED = 0.005

TUNINGS = [notes for notes in range(5, 73) if 4 / 7 < fifth_of(notes) / notes < 3 / 5]


def oklab(color):
    def times(rows, vector):
        return [sum(a * b for a, b in zip(row, vector)) for row in rows]

    light = [c / 3294.6 if c <= 10 else ((c / 255 + 0.055) / 1.055) ** 2.4 for c in color]
    cones = times(
        [(0.4122, 0.5363, 0.0514), (0.2119, 0.6807, 0.1074), (0.0883, 0.2817, 0.63)], light
    )
    return times(
        [(0.2105, 0.7936, -0.0041), (1.978, -2.4286, 0.4506), (0.0259, 0.7828, -0.8087)],
        [cone ** (1 / 3) for cone in cones],
    )


class Screen(PageTest):
    def setUp(self):
        self.tab = self.open(EYE)
        self.tab.resize(1600, 1100)

    def colors(self):
        return self.tab.run(f"eye.colors('{self.tab.screenshot()}')")

    def assert_colors_go_by_step(self, notes, at_least=95):
        colors = self.colors()
        self.assertGreaterEqual(len(colors), at_least)
        for layer in ["bright", "deep"]:
            shown = [
                (name, steps_of(name, notes) % notes, oklab(it[layer]))
                for name, it in colors.items()
                if layer in it
            ]
            for (a, a_step, a_color), (b, b_step, b_color) in itertools.combinations(shown, 2):
                gap = math.dist(a_color, b_color)
                if not (gap < UNNOTICED if a_step == b_step else gap > NOTICEABLE):
                    self.fail(
                        f"With {notes} notes, {a} is step {a_step} and {b} is step {b_step}, "
                        f"but their {layer} stars are {colors[a][layer]} and {colors[b][layer]}."
                    )

    def test_the_names_that_share_middle_cs_color_change_with_the_tuning(self):
        bright = {name: it["bright"] for name, it in self.colors().items()}
        self.assertEqual([bright["B♯3"], bright["D♭♭4"]], [bright["C4"]] * 2)
        self.assertGreater(math.dist(oklab(bright["C4"]), oklab(bright["D4"])), NOTICEABLE)

        self.tab.click("19 notes")
        bright = {name: it["bright"] for name, it in self.colors().items()}
        self.assertEqual(bright["B♯♯3"], bright["C4"])
        for a, b in itertools.combinations(["C4", "B♯3", "D♭♭4"], 2):
            self.assertGreater(math.dist(oklab(bright[a]), oklab(bright[b])), NOTICEABLE)

    def test_in_every_tuning_tiles_match_just_when_their_steps_do(self):
        self.assertEqual(len(TUNINGS), 49)
        for notes in TUNINGS:
            self.tab.slide("Notes in the octave", notes)
            self.assert_colors_go_by_step(notes)

    def test_the_d_between_c_majors_notes_has_the_color_of_the_other_ds(self):
        self.tab.click("Major")
        colors = self.colors()
        gap = math.dist(oklab(colors["D4"]["bright"]), oklab(colors["D3"]["bright"]))
        self.assertLess(gap, UNNOTICED)

    def test_colors_go_by_step_whichever_tiles_are_sounding(self):
        """The largest chords hem in the few tiles that they leave out."""
        names = list(self.colors())
        dice = random.Random(1)
        self.tab.click("Hold")
        for size in [1, 2, 3, 5, 10, 25, 50, 80, 95]:
            self.tab.click(*dice.sample(names, size))
            for notes in [12, 31, dice.choice(TUNINGS)]:
                self.tab.slide("Notes in the octave", notes)
                self.assert_colors_go_by_step(notes)
            self.tab.click("Silence")

    def test_colors_go_by_step_under_the_pointer_and_the_ring_and_with_any_label(self):
        for label in ["Cents off pure", "Computer key"]:
            for notes in [12, 31]:
                self.tab.click(label, f"{notes} notes")
                self.tab.mouse("mouseMoved", self.tab.middle_of("A4"))
                self.tab.run("document.querySelector('#field').focus()")
                self.assert_colors_go_by_step(notes)

    def test_colors_go_by_step_in_a_narrow_window_and_on_a_phone(self):
        for width, tiles_in_sight in [(800, 95), (390, 40)]:
            self.tab.resize(width, 1100, density=2)
            for notes in [12, 31]:
                self.tab.slide("Notes in the octave", notes)
                self.assert_colors_go_by_step(notes, at_least=tiles_in_sight)


unittest.main()
