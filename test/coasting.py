#!/usr/bin/env python3
"""Flicks the built page on a phone, and touches it while it coasts. No page test can coast."""
import contextlib
import functools
import os
import pathlib
import sys
import time
import unittest

sys.dont_write_bytecode = True
from support.chromium import Chromium
from support.phone import Phone

SUPPORT = pathlib.Path(__file__).parent / "support"
SCRIPT = ";\n".join((SUPPORT / name).read_text() for name in ["ear.js", "metronome.js", "witness.js"])
CHART, LOW_HIGH = "Notes in the octave", "Slide along the keyboard"
UP, DOWN = -1, 1


def setUpModule():
    global browser
    browser = Chromium(os.environ["SITE"])
    unittest.addModuleCleanup(browser.close)


class TooLate(Exception):
    """The coast was over before the finger landed, as it can be on a busy machine."""


class Flicked(Phone):
    def now(self, what):
        return self.run("witness.now()")[what]

    def value(self, slider):
        return int(self.run(f"{self.find(slider)}.value"))

    def choose(self, *buttons):
        for button in buttons:
            self.run(f"{self.find(button)}.click()")
        self.settle()

    def rest(self, seconds):
        self.wait_for("!witness.isMoving()")
        time.sleep(seconds)

    def flick(self, way, length=100):
        """It starts at the screen's edge, off the tiles. Its own times give it its speed."""
        tiles = self.run("document.querySelector('#field').getBoundingClientRect().toJSON()")
        y = 740 if tiles["top"] - 20 < 200 < tiles["bottom"] + 20 else 200
        start = time.time() - 0.1
        for step, kind in enumerate(["touchStart", "touchMove", "touchMove", "touchMove", "touchEnd"]):
            part = min(step, 3) / 3
            point = {"id": 9, "x": 4, "y": y + way * length * part}
            self.call(
                "Input.dispatchTouchEvent", type=kind, touchPoints=[point], timestamp=start + 0.09 * part
            )

    def aim(self, name, across=0.5):
        return self.run(f"witness.aim({self.find(name)}, {across})")

    def require_coast(self):
        if not self.run("witness.landing.isMoving"):
            raise TooLate

    def stop_on(self, name, across=0.5, way=UP):
        """Leaves the finger down. If it misses the control, it flicks again."""
        for _ in range(20):
            self.scroll_to(name, 350 - way * 120)
            self.flick(way)
            self.down(self.aim(name, across))
            self.require_coast()
            if self.run(f"witness.landing.on == {self.find(name)}"):
                return
            self.call("Input.dispatchTouchEvent", type="touchCancel", touchPoints=[])
        raise TooLate


def on_a_phone(test):
    """Runs a test in a new tab, and starts it over only if a finger came too late for its coast."""

    @functools.wraps(test)
    def run(self, *args):
        for _ in range(10):
            with contextlib.closing(Flicked(browser, SCRIPT)) as self.tab, contextlib.suppress(TooLate):
                return test(self, self.tab, *args)
        self.fail("no finger landed while the page was coasting")

    return run


class Coasting(unittest.TestCase):
    @contextlib.contextmanager
    def nothing_changes(self):
        self.tab.run("witness.watch()")
        started = self.tab.run("ear.started()")
        yield
        self.assertEqual(self.tab.run("witness.seen.slice(1)"), [])
        self.assertEqual(self.tab.run("ear.started()"), started)

    def test_a_stop_on_a_star_keeps_her_chord(self):
        for name in ["E4", "A4"]:
            for way in [UP, DOWN]:
                with self.subTest(name=name, way=way):
                    self.stop_under_major(name, way)

    @on_a_phone
    def stop_under_major(self, tab, name, way):
        tab.choose("Major")
        with self.nothing_changes():
            tab.stop_on(name, way=way)
            tab.up()
            stopped_at = tab.run("scrollY")
            tab.rest(0.5)
        self.assertEqual((tab.now("notes"), tab.run("scrollY")), ("C4 E4 G4", stopped_at))
        tab.tap(tab.middle_of("A4"))
        self.assertEqual(tab.now("notes"), "C4 E4 G4 A4")

    @on_a_phone
    def test_the_finger_that_stopped_it_slides_in_silence(self, tab):
        with self.nothing_changes():
            tab.stop_on("A4")
            tab.rest(0.5)
            (here, there) = (tab.fingers[0], tab.middle_of("B4"))
            tab.move_by(there["x"] - here["x"], there["y"] - here["y"])
            tab.up()
            tab.rest(0.5)
        tab.down(tab.middle_of("A4"))
        self.assertEqual([round(hertz, 1) for hertz in tab.run("ear.started()")], [440.0])

    def stop_and_then_tap(self, slider, across):
        """Returns the slider's value after each."""
        self.tab.choose("Major")
        with self.nothing_changes():
            self.tab.stop_on(slider, across)
            self.tab.up()
            self.tab.rest(0.5)
        stopped = self.tab.value(slider)
        self.tab.tap(self.tab.aim(slider, across))
        return stopped, self.tab.value(slider)

    @on_a_phone
    def test_a_stop_on_the_chart_keeps_the_tuning(self, _):
        self.assertEqual(self.stop_and_then_tap(CHART, 0.495), (12, 38))

    @on_a_phone
    def test_a_stop_on_volume_keeps_it(self, _):
        self.assertEqual(self.stop_and_then_tap("Volume", 0.98), (80, 100))

    @on_a_phone
    def test_a_stop_on_low_high_leaves_the_keyboard(self, tab):
        self.assertEqual(self.stop_and_then_tap(LOW_HIGH, 0.02), (62, 0))
        self.assertEqual(tab.now("keyboard"), 0)

    @on_a_phone
    def test_a_demonstration_goes_on(self, tab):
        tab.choose("A third settles")
        with self.nothing_changes():
            for name in ["A4", CHART]:
                tab.stop_on(name)
                tab.up()
        self.assertEqual((tab.now("notes"), tab.now("tuning")), ("C4 E4", "12"))
        tab.run("metronome.pass(5)")
        tab.settle()
        self.assertEqual((tab.now("notes"), tab.now("tuning")), ("C4 E4", "19"))

    @on_a_phone
    def test_the_tiles_dont_slide_under_the_finger_that_stopped_it(self, tab):
        tab.choose("Major")
        keyboard = tab.now("keyboard")
        tab.stop_on("A4")
        tab.rest(0.5)
        for _ in range(3):
            tab.down(tab.middle_of("Down a whole step"), finger=1)
            tab.up(finger=1)
        self.assertEqual((tab.now("notes"), tab.now("keyboard")), ("G♭3 B♭3 D♭4", keyboard))
        with self.nothing_changes():
            tab.up()

    @on_a_phone
    def test_the_strip_following_the_loop_isnt_a_coast(self, tab):
        tab.choose("Major", *["Keep"] * 16, "1 second", "Play")
        tab.scroll_to("A4", 200)
        tab.rest(0.5)
        places = set()
        for _ in range(16):
            tab.run("metronome.pass(1)")
            tab.settle()
            tab.down(tab.middle_of("A4"))
            self.assertEqual(tab.now("notes"), "C4 E4 G4 A4")
            tab.up()
            places.add(tab.run("document.querySelector('#strip').scrollLeft"))
        self.assertGreater(len(places), 10)

    @on_a_phone
    def test_a_key_plays_while_it_coasts(self, tab):
        tab.choose("Major")
        tab.flick(UP)
        tab.key("keyDown", "h", "KeyH")
        tab.require_coast()
        tab.key("keyUp", "h", "KeyH")
        self.assertEqual(tab.now("notes"), "C4 E4 G4 A4")

    @on_a_phone
    def test_the_mouse_plays_just_after_its_wheel(self, tab):
        tab.resize(1366, 768)
        star = tab.middle_of("A4")
        tab.call("Input.dispatchMouseEvent", type="mouseWheel", deltaX=0, deltaY=120, **star)
        tab.wait_for("scrollY == 120")
        tab.press("A4")
        self.assertEqual(tab.now("notes"), "A4")


unittest.main()
