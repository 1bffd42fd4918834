"""What every script's tests start from."""
import functools
import os
import pathlib
import unittest

from .chromium import Chromium, Tab


@functools.cache
def browser():
    """The one Chromium that a script's tests share."""
    started = Chromium(os.environ["SITE"])
    unittest.addModuleCleanup(started.close)
    return started


def script_from(*names):
    """The text of some of this folder's JavaScript files, to run in a tab."""
    return ";\n".join((pathlib.Path(__file__).parent / name).read_text() for name in names)


class PageTest(unittest.TestCase):
    def open(self, script="", address="/", kind=Tab):
        """A new tab that shows the built page, and is closed when the test ends."""
        tab = kind(browser(), script, address)
        self.addCleanup(tab.close)
        return tab
