"""A tab with a touch screen, whose fingers come and go one at a time."""
from .chromium import Tab


class Phone(Tab):
    def __init__(self, browser, script, address="/"):
        super().__init__(browser, script, address)
        self.call("Emulation.setTouchEmulationEnabled", enabled=True, maxTouchPoints=5)
        self.resize(390, 844)
        self.fingers = {}

    def box_of(self, name):
        return self.run(f"{self.find(name)}.getBoundingClientRect().toJSON()")

    def scroll_to(self, name, y):
        """Scrolls until a control's middle is this far down the screen."""
        self.run(f"scrollBy(0, {self.middle_of(name)['y'] - y})")
        self.settle()

    def send(self, kind, points):
        self.call("Input.dispatchTouchEvent", type=kind, touchPoints=points)
        self.settle()

    def down(self, point, finger=0):
        self.fingers[finger] = {"id": finger, **point}
        self.send("touchStart", list(self.fingers.values()))

    def move_by(self, x, y, finger=0):
        self.fingers[finger]["x"] += x
        self.fingers[finger]["y"] += y
        self.send("touchMove", list(self.fingers.values()))

    def up(self, finger=0):
        self.send("touchEnd", [self.fingers.pop(finger)])

    def tap(self, point):
        self.down(point)
        self.up()
