#!/usr/bin/env python3
"""Flicks the built page on a phone, and touches it while it coasts. No page test can coast."""
import contextlib
import functools
import sys
import time
import unittest

sys.dont_write_bytecode = True
from support.page_test import PageTest, browser, script_from
from support.phone import Phone

SCRIPT = script_from("ear.js", "witness.js")
CHART, LOW_HIGH = "Notes in the octave", "Slide along the keyboard"
UP, DOWN = -1, 1


class Missed(Exception):
    """The finger came after the coast or its target had gone, as it can on a busy machine."""


class Flicked(Phone):
    def now(self, what):
        return self.run("witness.now()")[what]

    def value(self, slider):
        return int(self.run(f"{self.find(slider)}.value"))

    def rest(self, seconds):
        self.wait_for("!witness.isMoving()")
        time.sleep(seconds)

    def flick(self, way, length=100):
        """It starts at the screen's edge, off the tiles. Its own times give it its speed."""
        tiles = self.run("document.querySelector('#field').getBoundingClientRect().toJSON()")
        y = 740 if tiles["top"] - 20 < 200 < tiles["bottom"] + 20 else 200
        start = time.time() - 0.1
        for step, kind in enumerate(["touchStart", "touchMove", "touchMove", "touchMove", "touchEnd"]):
            part = min(step, 3) / 3
            point = {"id": 9, "x": 4, "y": y + way * length * part}
            self.call(
                "Input.dispatchTouchEvent", type=kind, touchPoints=[point], timestamp=start + 0.09 * part
            )

    def aim(self, name, across=0.5):
        return self.run(f"witness.aim({self.find(name)}, {across})")

    def require_coast(self):
        if not self.run("witness.landing.isMoving"):
            raise Missed

    def tap_a_passing_star(self, point):
        self.tap(point)
        self.require_coast()
        if not self.run("witness.landing.on.closest('#field') != null"):
            raise Missed

    def brake_on(self, name, across=0.5, way=UP):
        """Leaves the finger down. If it misses the control, it flicks again."""
        for _ in range(20):
            self.scroll_to(name, 350 - way * 120)
            self.rest(0.3)  # Chromium adds up the speeds of flicks that come in a row.
            self.flick(way)
            self.down(self.aim(name, across))
            self.require_coast()
            self.rest(0)
            is_in_sight = self.box_of(name)["top"] > 0
            if is_in_sight and self.run(f"{self.find(name)}.contains(witness.landing.on)"):
                return
            self.call("Input.dispatchTouchEvent", type="touchCancel", touchPoints=[])
        raise Missed


def on_a_phone(test):
    """Runs a test in a new tab, and starts it over only if a finger missed."""

    @functools.wraps(test)
    def run(self, *args):
        for _ in range(10):
            with contextlib.closing(Flicked(browser(), SCRIPT)) as self.tab, contextlib.suppress(Missed):
                return test(self, self.tab, *args)
        self.fail("the finger missed every time")

    return run


class Coasting(PageTest):
    @contextlib.contextmanager
    def nothing_changes(self):
        self.tab.run("witness.watch()")
        started = self.tab.run("ear.started()")
        yield
        self.assertEqual(self.tab.run("witness.seen.slice(1)"), [])
        self.assertEqual(self.tab.run("ear.started()"), started)

    def test_a_stop_on_a_star_keeps_her_chord(self):
        for name in ["E4", "A4"]:
            for way in [UP, DOWN]:
                with self.subTest(name=name, way=way):
                    self.brake_under_major(name, way)

    @on_a_phone
    def brake_under_major(self, tab, name, way):
        tab.push("Major")
        with self.nothing_changes():
            tab.brake_on(name, way=way)
            tab.up()
            stopped_at = tab.run("scrollY")
            tab.rest(0.5)
        self.assertEqual((tab.now("notes"), tab.run("scrollY")), ("C4 E4 G4", stopped_at))
        tab.tap(tab.middle_of("A4"))
        self.assertEqual(tab.now("notes"), "C4 E4 G4 A4")

    @on_a_phone
    def test_the_finger_that_stopped_it_slides_in_silence(self, tab):
        with self.nothing_changes():
            tab.brake_on("A4")
            tab.rest(0.5)
            (here, there) = (tab.fingers[0], tab.middle_of("B4"))
            tab.move_by(there["x"] - here["x"], there["y"] - here["y"])
            tab.up()
            tab.rest(0.5)
        tab.down(tab.middle_of("A4"))
        self.assertEqual([round(hertz, 1) for hertz in tab.run("ear.started()")], [440.0])

    def brake_and_then_tap(self, slider, across):
        """Returns the slider's value after each."""
        self.tab.push("Major")
        with self.nothing_changes():
            self.tab.brake_on(slider, across)
            self.tab.up()
            self.tab.rest(0.5)
        stopped = self.tab.value(slider)
        self.tab.tap(self.tab.aim(slider, across))
        return stopped, self.tab.value(slider)

    @on_a_phone
    def test_a_stop_on_the_chart_keeps_the_tuning(self, _):
        self.assertEqual(self.brake_and_then_tap(CHART, 0.495), (12, 38))

    @on_a_phone
    def test_a_stop_on_volume_keeps_it(self, _):
        self.assertEqual(self.brake_and_then_tap("Volume", 0.98), (80, 100))

    @on_a_phone
    def test_a_stop_on_low_high_leaves_the_keyboard(self, tab):
        self.assertEqual(self.brake_and_then_tap(LOW_HIGH, 0.02), (62, 0))
        self.assertEqual(tab.now("keyboard"), 0)

    @on_a_phone
    def test_a_demonstration_goes_on(self, tab):
        scene_ends = time.time() + 5
        tab.push("A third settles")
        tab.run("witness.watch()")
        for name in ["A4", CHART]:
            tab.brake_on(name)
            tab.up()
        if time.time() > scene_ends:
            raise Missed
        tab.wait_for("witness.seen.length > 1")
        seen = [(it["notes"], it["tuning"]) for it in tab.run("witness.seen")]
        self.assertEqual(seen[:2], [("C4 E4", "12"), ("C4 E4", "19")])

    @on_a_phone
    def test_the_tiles_dont_slide_under_the_finger_that_stopped_it(self, tab):
        tab.push("Major")
        keyboard = tab.now("keyboard")
        tab.brake_on("A4")
        tab.rest(0.5)
        for _ in range(3):
            tab.down(tab.middle_of("Down a whole step"), finger=1)
            tab.up(finger=1)
        self.assertEqual((tab.now("notes"), tab.now("keyboard")), ("G♭3 B♭3 D♭4", keyboard))
        with self.nothing_changes():
            tab.up()

    @on_a_phone
    def test_it_can_be_stopped_while_zoomed_in(self, tab):
        """Then it's the browser's view that coasts, and the window doesn't scroll."""
        tab.push("Major")
        tab.call("Emulation.setPageScaleFactor", pageScaleFactor=1.5)
        with self.nothing_changes():
            tab.flick(UP, length=60)
            tab.tap_a_passing_star(tab.aim("E4"))
        self.assertEqual(tab.run("scrollY"), 0)

    @on_a_phone
    def test_it_can_be_stopped_while_too_busy_to_hear_that_it_moves(self, tab):
        tab.push("Major")
        with self.nothing_changes():
            tab.flick(UP)
            tab.run("witness.stall(400)")
            time.sleep(0.25)
            tab.tap_a_passing_star({"x": 200, "y": 250})

    @on_a_phone
    def test_a_key_plays_while_it_coasts(self, tab):
        tab.push("Major")
        tab.flick(UP)
        tab.key("keyDown", "h", "KeyH")
        tab.require_coast()
        tab.key("keyUp", "h", "KeyH")
        self.assertEqual(tab.now("notes"), "C4 E4 G4 A4")

    @on_a_phone
    def test_the_mouse_plays_just_after_its_wheel(self, tab):
        tab.resize(1366, 768)
        star = tab.middle_of("A4")
        tab.call("Input.dispatchMouseEvent", type="mouseWheel", deltaX=0, deltaY=120, **star)
        tab.wait_for("scrollY == 120")
        tab.press("A4")
        self.assertEqual(tab.now("notes"), "A4")


unittest.main()
