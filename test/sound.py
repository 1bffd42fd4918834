#!/usr/bin/env python3
"""Plays the built page in Chromium, and measures what its real synthesizer puts out.

A page test can only see what the Speaker port is given, and this goes on from there.
"""
import itertools
import random
import sys
import unittest

sys.dont_write_bytecode = True
from support.notes import steps_of
from support.page_test import PageTest, script_from

EAR = script_from("ear.js")
METRONOME = script_from("metronome.js")


class Listening(PageTest):
    script = EAR

    def setUp(self):
        self.tab = self.open(self.script)

    def peak(self, seconds):
        return self.tab.run(f"ear.peak({seconds})")

    def partials(self):
        return self.tab.run("ear.partials()")

    def assert_near(self, found, expected, within):
        is_near = len(found) == len(expected) and all(
            abs(a - b) <= within for a, b in zip(found, expected)
        )
        self.assertTrue(is_near, f"found {found}, and expected {expected}")

    def assert_pitches(self, *expected):
        """For a chord that's within an octave, so that all its harmonics are above it."""
        heard = [hertz for hertz, _ in self.partials()]
        self.assert_near([hertz for hertz in heard if hertz < 1.95 * heard[0]], expected, 0.03)

    def assert_falls_silent(self):
        self.peak(1)
        self.assertEqual(self.peak(0.5), 0)
        self.assertEqual(self.tab.run("ear.running()"), 0)


class Sound(Listening):
    def test_a_tile_sounds_its_own_pitch_until_it_is_let_go(self):
        for name, hertz in [("C3", 130.81), ("A4", 440.0), ("G5", 783.99), ("A4", 440.0)]:
            self.tab.press(name)
            self.assert_pitches(hertz)
            self.tab.let_go()
            self.assert_falls_silent()

    def test_a_note_starts_in_tune_and_neither_starts_nor_ends_with_a_click(self):
        self.tab.press("C3")
        start, soon = self.peak(0.01), self.peak(0.05)
        self.assert_near(self.tab.run("ear.started()"), [130.81], 0.01)
        self.peak(1)
        full = self.peak(0.1)
        self.assertTrue(0.1 < full < 0.5, full)
        self.assertLess(start, 0.2 * full)
        self.assertGreater(soon, 0.5 * full)

        self.tab.let_go()
        self.peak(0.05)
        self.assertTrue(0.2 * full < self.peak(0.05) < 0.8 * full)
        self.peak(0.3)
        self.assertTrue(0 < self.peak(0.05) < 0.01 * full)

    def test_a_tap_on_a_trackpad_is_heard(self):
        self.tab.click("A4")  # No time passes between its press and its release.
        self.assertGreater(self.peak(0.5), 0.1)

    def test_a_press_of_any_length_and_kind_reaches_full_strength_and_then_stops(self):
        tab = self.tab
        tab.press("A4")
        self.peak(1)
        full = self.peak(0.1)
        tab.let_go()
        self.assert_falls_silent()
        for kind, press, release in [
            ("mouse", lambda: tab.press("A4"), tab.let_go),
            ("finger", lambda: tab.touch("touchStart", "A4"), lambda: tab.touch("touchEnd")),
            ("key", lambda: tab.key("keyDown", "h", "KeyH"), lambda: tab.key("keyUp", "h", "KeyH")),
        ]:
            for seconds in [0, 0.003, 0.01, 0.03, 0.1]:
                with self.subTest(kind=kind, seconds=seconds):
                    press()
                    during = self.peak(seconds)
                    release()
                    loudest = max(during, self.peak(0.2))
                    self.assert_falls_silent()
                    self.assert_near([loudest / full], [1], 0.1)

    def test_a_slide_leaves_no_pile_of_notes_behind_it(self):
        """No time passes in it, as when a first finger slides before sound is allowed."""
        self.tab.touch("touchStart", "C4")
        for name in ["D4", "E4", "F♯4", "G♯4"]:
            self.tab.touch("touchMove", name)
        self.assertEqual(len(self.tab.run("ear.started()")), 5)
        self.tab.touch("touchEnd")
        self.assertLess(self.peak(0.5), 0.25)  # One note is about 0.2.

    def test_a_held_chord_bends_to_each_tuning_and_is_not_struck_again(self):
        self.tab.click("Major")
        self.assert_pitches(261.63, 329.63, 392.00)
        self.tab.click("31 notes")
        self.assert_pitches(261.63, 327.18, 391.27)
        self.tab.click("19 notes")
        self.assert_pitches(261.63, 325.64, 390.80)
        self.tab.slide("Notes in the octave", 16)  # This is refused.
        self.assert_pitches(261.63, 325.64, 390.80)
        self.assertEqual(len(self.tab.run("ear.started()")), 3)

    def test_a_chord_leaves_nothing_behind_as_it_moves_shrinks_and_stops(self):
        self.tab.click("Major")
        self.peak(0.5)
        self.tab.click("Up a whole step")
        self.assert_pitches(293.66, 369.99, 440.00)
        self.tab.click("F♯4")
        self.assert_pitches(293.66, 440.00)
        self.assertEqual(self.tab.run("ear.running()"), 2)
        self.tab.click("Silence")
        self.assert_falls_silent()

    def test_a_sharp_and_a_flat_part_and_then_join_as_one_voice(self):
        self.tab.click("Hold", "C♯4")
        alone = self.partials()[0]
        self.tab.click("D♭4", "19 notes")
        self.assert_pitches(271.35, 281.43)

        # They're now out of phase, so two voices would be louder or softer than one.
        self.tab.click("12 notes")
        self.assert_near(self.partials()[0], alone, 0.05)
        self.tab.click("C♯4")
        self.assert_near(self.partials()[0], alone, 0.05)

    def assert_equally_strong(self, pitches):
        levels = self.tab.run(f"ear.levels({pitches})")
        self.assert_near(levels, [max(levels)] * len(pitches), 0.5)
        self.assertGreater(min(levels), -45)

    def test_the_five_pitches_of_a_ninth_chord_are_equally_strong_in_each_sound(self):
        self.tab.click("Hold", "C4", "E4", "G4", "B♭4", "D5")
        for sound in ["Organ", "Reed", "Flute"]:
            self.tab.click(sound)
            self.assert_equally_strong([261.63, 329.63, 392.00, 466.16, 587.33])

    def test_every_pitch_is_as_strong_as_the_rest_as_a_chord_grows_and_is_retuned(self):
        # These are plain sine waves, so that no note's harmonic falls on another note.
        self.tab.run("OscillatorNode.prototype.setPeriodicWave = () => {}")
        names = self.tab.tile_names()
        random.Random(1).shuffle(names)
        self.tab.slide("Volume", 50)
        self.tab.click("Hold")
        for start, end in itertools.pairwise([0, 2, 7, 30, 95]):
            self.tab.click(*names[start:end])
            for notes in [53, 12, 19]:
                with self.subTest(tiles=end, notes=notes):
                    self.tab.click(f"{notes} notes")
                    steps = {steps_of(name, notes) for name in names[:end]}
                    self.assert_equally_strong([261.6256 * 2 ** (it / notes) for it in steps])

    def test_each_sound_has_its_own_harmonics_even_on_a_held_note(self):
        self.tab.click("Hold", "A4")

        # These are the second and third harmonics, in decibels below the first.
        for name, drops in [("Organ", [8.1, 12.9]), ("Reed", [10.9, 9.1]), ("Flute", [16.4, 22.9])]:
            self.tab.click(name)
            pitches, levels = zip(*self.partials()[:3])
            self.assert_near(pitches, [440, 880, 1320], 0.03)
            self.assert_near([levels[0] - level for level in levels[1:]], drops, 0.2)

    def test_half_the_volume_is_12_decibels_softer_and_none_is_silent(self):
        self.tab.click("Hold", "A4")
        loud = self.partials()[0][1]
        self.tab.slide("Volume", 40)
        self.assert_near([loud - self.partials()[0][1]], [12.0], 0.2)
        self.tab.slide("Volume", 0)
        self.peak(1)
        self.assertLess(self.peak(0.5), 2**-16)

    def test_every_tile_at_once_at_full_volume_does_not_clip(self):
        names = self.tab.tile_names()
        self.tab.slide("Volume", 100)
        self.tab.click("Hold", *names)
        self.assertEqual(self.tab.run("ear.running()"), 95)
        for tuning in ["53 notes", "12 notes"]:
            for sound in ["Organ", "Reed", "Flute"]:
                self.tab.click(tuning, sound)
                peak = self.peak(2)
                self.assertTrue(0.5 < peak < 1, f"{sound} in {tuning} peaks at {peak}")
        self.tab.click("Silence")
        self.assert_falls_silent()


class Progressions(Listening):
    script = EAR + METRONOME

    def play(self, *chords):
        self.tab.click("Hold")
        for chord in chords:
            self.tab.click(*chord.split())
            self.tab.click("Keep", "Silence")
        self.assert_falls_silent()
        self.tab.click("Play")

    def next_chord(self, names):
        self.tab.run("metronome.pass(2)")
        self.tab.wait_for(f"document.querySelector('.kept[aria-current]').innerText == '{names}'")
        self.tab.settle()

    def struck_by(self, change):
        """The pitches of the oscillators that a change starts."""
        before = len(self.tab.run("ear.started()"))
        change()
        return sorted(self.tab.run("ear.started()")[before:])

    def test_only_the_notes_that_change_are_struck(self):
        self.play("C4 E4 G4", "C4 F4 A4")
        self.assert_pitches(261.63, 329.63, 392.00)
        self.assert_near(self.struck_by(lambda: self.next_chord("C4 F4 A4")), [349.23, 440], 0.01)
        self.assert_pitches(261.63, 349.23, 440.00)
        self.assertEqual(self.struck_by(lambda: self.tab.click("31 notes")), [])
        self.assert_pitches(261.63, 349.86, 437.54)
        self.tab.click("Stop")
        self.assert_falls_silent()

    def test_a_pitch_is_unbroken_as_it_passes_between_its_names_and_between_her_and_the_chords(self):
        self.play("C♯4", "C♯4", "D♭4", "B♯♯3 D♭4")
        self.peak(1)
        full = self.peak(0.1)
        for change in [
            lambda: self.next_chord("C♯4"),
            lambda: self.next_chord("D♭4"),
            lambda: self.tab.press("C♯4"),
            lambda: self.next_chord("B♯♯3 D♭4"),
            lambda: self.tab.let_go(),
            lambda: self.next_chord("C♯4"),
        ]:
            change()
            self.assert_near([self.peak(0.01) / full for _ in range(30)], [1] * 30, 0.02)

        # Each voice still bends to its own name's pitch.
        self.tab.press("D♭4")
        self.tab.slide("Notes in the octave", 19)
        self.assert_pitches(271.35, 281.43)


class Waking(PageTest):
    """This has the browser's own AudioContext, which is silent until the browser allows it."""

    def test_the_sound_comes_on_when_the_first_finger_lifts(self):
        tab = self.open("""window.AudioContext = class extends AudioContext {
          constructor() { super(); window.opened = this }
        }""")
        tab.touch("touchStart", "C4")
        tab.touch("touchStart", "C4", "E4")
        self.assertEqual(tab.run("opened.state"), "suspended")
        tab.touch("touchEnd")
        tab.wait_for("opened.state == 'running'")


unittest.main()
