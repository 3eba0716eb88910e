"""Plays the built site in Chromium, by its DevTools protocol, for the scripts in test/."""
import functools
import http.server
import json
import os
import shutil
import subprocess
import tempfile
import threading
import time
import unittest

CHROMIUM = os.environ.get("CHROME") or os.environ.get("CHROME_PATH") or shutil.which("chromium")

# Frames come only when a test asks for them, so that a slow machine flies the same flight.
FRAMES_ON_DEMAND = """{
  let waiting = new Map(), lastId = 0, now = 0;
  const requestRealFrame = requestAnimationFrame;
  window.settle = () => new Promise(resume => requestRealFrame(() => requestRealFrame(resume)));
  window.requestAnimationFrame = callback => (waiting.set(++lastId, callback), lastId);
  window.cancelAnimationFrame = id => waiting.delete(id);
  window.runFrame = milliseconds => {
    const due = waiting;
    waiting = new Map();
    now += milliseconds;
    due.forEach(callback => callback(now));
    return new Promise(resume => setTimeout(resume));
  };
  window.runFrames = async seconds => {
    for (let frame = 0; frame < seconds * 4; frame++) await runFrame(250);
  };
  window.menus = [];
  addEventListener("contextmenu", event => menus.push(event), true);
}"""


class QuietFiles(http.server.SimpleHTTPRequestHandler):
    def log_message(self, *_):
        pass


class Browser:
    def __init__(self, profile, flags):
        # Chromium reads commands from file 3, and answers on file 4. As in Stet's own page tests,
        # it runs without its sandbox, and loads nothing but this site.
        self.process = subprocess.Popen(
            ["sh", "-c", 'exec "$@" 3<&0 4>&1 </dev/null >/dev/null 2>&1', "sh", CHROMIUM,
             "--headless", "--no-sandbox", "--disable-background-networking",
             "--remote-debugging-pipe", f"--user-data-dir={profile}", *flags],
            stdin=subprocess.PIPE, stdout=subprocess.PIPE)
        self.watchdog = threading.Timer(180, self.process.kill)
        self.watchdog.daemon = True
        self.watchdog.start()
        self.last_id, self.session = 0, {}
        tab = self.call("Target.createTarget", url="about:blank")
        self.session = self.call("Target.attachToTarget", flatten=True, **tab)
        self.resize(1280, 800)
        self.call("Page.enable")
        self.call("Page.addScriptToEvaluateOnNewDocument", source=FRAMES_ON_DEMAND)

    def call(self, method, **params):
        self.last_id += 1
        command = {"id": self.last_id, "method": method, "params": params, **self.session}
        self.process.stdin.write(json.dumps(command).encode() + b"\0")
        self.process.stdin.flush()
        while (message := self.next_message()).get("id") != self.last_id:
            pass
        assert "error" not in message, message
        return message["result"]

    def next_message(self):
        message = bytearray()
        while (byte := self.process.stdout.read(1)) != b"\0":
            assert byte, "Chromium has stopped"
            message += byte
        return json.loads(message)

    def evaluate(self, code):
        answer = self.call("Runtime.evaluate", expression=code, awaitPromise=True, returnByValue=True)
        assert "exceptionDetails" not in answer, answer
        return answer["result"].get("value")

    def resize(self, width, height, is_phone=False):
        self.call("Emulation.setDeviceMetricsOverride",
                  width=width, height=height, deviceScaleFactor=1, mobile=is_phone)
        self.call("Emulation.setTouchEmulationEnabled", enabled=is_phone, maxTouchPoints=5)

    def close(self):
        self.session = {}
        self.call("Browser.close")
        self.process.communicate()
        self.watchdog.cancel()


class GameTest(unittest.TestCase):
    @classmethod
    def setUpClass(cls):
        assert CHROMIUM, "Put chromium on the PATH, or set CHROME_PATH."
        files = functools.partial(QuietFiles, directory=os.environ["SITE"])
        server = http.server.ThreadingHTTPServer(("127.0.0.1", 0), files)
        cls.url = f"http://127.0.0.1:{server.server_port}"
        threading.Thread(target=server.serve_forever, daemon=True).start()
        cls.addClassCleanup(server.server_close)
        cls.addClassCleanup(server.shutdown)

    def open_game(self, phone=None, flags=()):
        profile = tempfile.mkdtemp()
        self.addCleanup(shutil.rmtree, profile, ignore_errors=True)
        self.browser = Browser(profile, flags)
        self.addCleanup(self.browser.close)
        if phone:
            self.browser.resize(*phone, is_phone=True)
        self.browser.call("Page.navigate", url=self.url)
        self.held, self.fingers = [], {}
        self.box_of("#sky")
        self.run_frames(0.25)  # The page's first frame only starts its clock.

    def run_frames(self, seconds):
        self.browser.evaluate(f"runFrames({seconds})")

    def text_of(self, selector):
        return self.browser.evaluate(f"document.querySelector({selector!r})?.textContent")

    def choose(self, label):
        """Works a button wherever it is, even off the screen."""
        self.browser.evaluate(f"""[...document.querySelectorAll("button")]
            .find(button => (button.ariaLabel ?? button.textContent) == {label!r}).click(), settle()""")

    def box_of(self, selector):
        code = f"document.querySelector({selector!r})?.getBoundingClientRect().toJSON()"
        while not (box := self.browser.evaluate(code)):
            time.sleep(0.05)
        return box

    def middle_of(self, selector):
        box = self.box_of(selector)
        return box["x"] + box["width"] / 2, box["y"] + box["height"] / 2

    def send_mouse(self, kind, button):
        buttons = sum({"left": 1, "right": 2, "middle": 4}[held] for held in self.held)
        self.browser.call("Input.dispatchMouseEvent", type=kind, x=self.x, y=self.y,
                          button=button, buttons=buttons, clickCount=int(kind != "mouseMoved"))

    def point_at(self, x, y):
        self.x, self.y = x, y
        self.send_mouse("mouseMoved", self.held[0] if self.held else "none")

    def press(self, button):
        self.held.append(button)
        self.send_mouse("mousePressed", button)

    def release(self, button):
        self.held.remove(button)
        self.send_mouse("mouseReleased", button)

    def click(self, selector):
        self.point_at(*self.middle_of(selector))
        self.press("left")
        self.release("left")

    def key_down(self, code):
        self.browser.call("Input.dispatchKeyEvent", type="keyDown", code=code)

    def key_up(self, code):
        self.browser.call("Input.dispatchKeyEvent", type="keyUp", code=code)

    def press_escape(self):
        for kind in ["keyDown", "keyUp"]:
            self.browser.call("Input.dispatchKeyEvent", type=kind, code="Escape", key="Escape",
                              windowsVirtualKeyCode=27)
        self.browser.evaluate("settle()")

    def send_touch(self, kind, fingers):
        points = [{"id": finger, "x": x, "y": y} for finger, (x, y) in fingers.items()]
        self.browser.call("Input.dispatchTouchEvent", type=kind, touchPoints=points)

    def touch(self, finger, place):
        self.fingers[finger] = place
        self.send_touch("touchStart", self.fingers)

    def slide(self, ends):
        """Moves each of these fingers to its place, all at once."""
        for steps_left in range(5, 0, -1):
            for finger, end in ends.items():
                self.fingers[finger] = [now + (then - now) / steps_left
                                        for now, then in zip(self.fingers[finger], end)]
            self.send_touch("touchMove", self.fingers)

    def lift(self, finger):
        self.send_touch("touchEnd", {finger: self.fingers.pop(finger)})
        self.browser.evaluate("settle()")

    def tap(self, place):
        self.touch(9, place)
        self.lift(9)

    def lit_levers(self):
        code = "[...document.querySelectorAll('.lever[aria-pressed=true]')].map(on => on.ariaLabel)"
        return self.browser.evaluate(code)

    def fly(self, seconds, expect_levers):
        self.run_frames(seconds)
        self.assertEqual(self.lit_levers(), expect_levers)
