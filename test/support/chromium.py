"""Serves the built site on the loopback address, and drives it in Chromium."""
import functools
import http.server
import json
import os
import shutil
import subprocess
import tempfile
import threading


class QuietHandler(http.server.SimpleHTTPRequestHandler):
    def log_message(self, *_):
        pass


class Chromium:
    def __init__(self, site):
        handler = functools.partial(QuietHandler, directory=site)
        self.server = http.server.ThreadingHTTPServer(("127.0.0.1", 0), handler)
        threading.Thread(target=self.server.serve_forever, daemon=True).start()
        self.profile = tempfile.mkdtemp()
        command = [
            os.environ.get("CHROME_PATH") or "chromium",
            "--headless",
            "--remote-debugging-pipe",
            "--disable-background-networking",
            "--mute-audio",
            "--autoplay-policy=document-user-activation-required",
            "--window-size=1280,1000",
            f"--user-data-dir={self.profile}",
        ]
        if os.geteuid() == 0:
            command.append("--no-sandbox")  # Chromium has no sandbox for root.

        # Chromium reads commands from descriptor 3 and answers on 4. It quits if they're closed.
        self.process = subprocess.Popen(
            ["sh", "-c", 'exec "$@" 3<&0 4>&1 </dev/null >/dev/null 2>&1', "sh", *command],
            stdin=subprocess.PIPE,
            stdout=subprocess.PIPE,
        )
        self.unread = b""
        self.last_id = 0

    def call(self, method, session=None, **params):
        self.last_id += 1
        message = {"id": self.last_id, "method": method, "params": params}
        if session:
            message["sessionId"] = session
        self.process.stdin.write(json.dumps(message).encode() + b"\0")
        self.process.stdin.flush()
        while (reply := self.next_message()).get("id") != self.last_id:
            pass
        if "error" in reply:
            raise RuntimeError(f"{method}: {reply['error']}")
        return reply["result"]

    def next_message(self):
        while b"\0" not in self.unread:
            more = self.process.stdout.read1()
            if not more:
                raise RuntimeError("Chromium didn't start, or has quit")
            self.unread += more
        message, self.unread = self.unread.split(b"\0", 1)
        return json.loads(message)

    def close(self):
        self.process.communicate(timeout=60)
        self.server.shutdown()
        shutil.rmtree(self.profile, ignore_errors=True)


class Tab:
    """A new tab that shows the page, with `script` run before the page's own."""

    def __init__(self, browser, script, address="/"):
        self.browser = browser
        self.origin = f"http://127.0.0.1:{browser.server.server_port}"
        self.target = browser.call("Target.createTarget", url="about:blank")["targetId"]
        session = browser.call("Target.attachToTarget", targetId=self.target, flatten=True)
        self.call = functools.partial(browser.call, session=session["sessionId"])
        self.call("Page.enable")
        self.call("Page.addScriptToEvaluateOnNewDocument", source=script)
        self.call("Page.navigate", url=self.origin + address)
        self.wait_for("document.querySelector('.tile')")

    def run(self, expression):
        reply = self.call(
            "Runtime.evaluate", expression=expression, awaitPromise=True, returnByValue=True
        )
        if "exceptionDetails" in reply:
            raise RuntimeError(f"{expression}: {reply['result'].get('description')}")
        return reply["result"].get("value")

    def wait_for(self, condition):
        self.run(f"""(async () => {{
          for (const end = Date.now() + 30000; !({condition}); await new Promise(requestAnimationFrame)) {{
            if (Date.now() > end) throw Error("it never came true")
          }}
        }})()""")

    def settle(self):
        self.run("new Promise(done => requestAnimationFrame(() => setTimeout(done)))")

    def find(self, name):
        """JavaScript for the tile or the control that has this name."""
        return f"""[...document.querySelectorAll(".tile, button, input")].find(it =>
          (it.ariaLabel ?? (it.labels?.[0] ?? it).textContent.trim()) == {json.dumps(name)})"""

    def texts(self, selector):
        return self.run(f"[...document.querySelectorAll('{selector}')].map(it => it.textContent)")

    def tile_names(self):
        return self.run("[...document.querySelectorAll('.tile')].map(it => it.ariaLabel)")

    def middle_of(self, name):
        return self.run(f"""{{
          const box = {self.find(name)}.getBoundingClientRect();
          ({{ x: box.x + box.width / 2, y: box.y + box.height / 2 }})
        }}""")

    def mouse(self, kind, point):
        self.call("Input.dispatchMouseEvent", type=kind, button="left", clickCount=1, **point)

    def press(self, name):
        self.pointer = self.middle_of(name)
        self.mouse("mousePressed", self.pointer)
        self.settle()

    def let_go(self):
        self.mouse("mouseReleased", self.pointer)
        self.settle()

    def click(self, *names):
        for point in [self.middle_of(name) for name in names]:
            self.mouse("mousePressed", point)
            self.mouse("mouseReleased", point)
        self.settle()

    def push(self, *names):
        """Presses buttons without a pointer, so they needn't be in sight."""
        for name in names:
            self.run(f"{self.find(name)}.click()")
            self.settle()

    def touch(self, kind, *names):
        points = [{"id": id, **self.middle_of(name)} for id, name in enumerate(names)]
        self.call("Input.dispatchTouchEvent", type=kind, touchPoints=points)
        self.settle()

    def key(self, kind, typed, code):
        """`typed` is the key's character, and `code` is its place on the keyboard."""
        self.call("Input.dispatchKeyEvent", type=kind, key=typed, code=code)
        self.settle()

    def slide(self, name, value):
        self.run(f"""{{
          const slider = {self.find(name)}
          slider.value = {value}
          slider.dispatchEvent(new Event("input", {{ bubbles: true }}))
        }}""")
        self.settle()

    def resize(self, width, height, density=1):
        self.call(
            "Emulation.setDeviceMetricsOverride",
            width=width,
            height=height,
            deviceScaleFactor=density,
            mobile=False,
        )
        self.settle()

    def finish_animations(self):
        self.run("document.getAnimations().forEach(it => it.finish())")

    def screenshot(self):
        """A PNG in base64, of the window as it is once everything has stopped moving."""
        self.finish_animations()
        return self.call("Page.captureScreenshot", optimizeForSpeed=True)["data"]

    def close(self):
        # The next tab starts with nothing saved.
        self.call("Storage.clearDataForOrigin", origin=self.origin, storageTypes="local_storage")
        self.browser.call("Target.closeTarget", targetId=self.target)
