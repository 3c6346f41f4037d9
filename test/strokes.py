# Draws on the built page in Chromium, a movement at a time and by the real clock, which a page test
# can't do. Each movement carries its own time, so a slow machine gets the same line.
import contextlib
import functools
import http.server
import json
import math
import os
import shutil
import subprocess
import sys
import tempfile
import threading
import time

PHONE, DESKTOP = (390, 800), (1400, 900)

# In a stroke, the hand stays where it is for a second.
HOLD = "hold"

# How many centimeters a spot may be off by.
LEEWAY = 15

faults = []


class Files(http.server.SimpleHTTPRequestHandler):
    def log_message(self, *_):
        pass


# Speaks the DevTools protocol, which Chromium reads from descriptor 3 and answers on 4.
class Browser:
    def __init__(self, profile):
        program = os.environ.get("CHROME_PATH") or shutil.which("chromium") or "google-chrome"
        flags = ["--headless", "--remote-debugging-pipe", f"--user-data-dir={profile}"]
        if os.environ.get("STET_NO_BROWSER_SANDBOX"):
            flags.append("--no-sandbox")
        self.process = subprocess.Popen(
            ["sh", "-c", 'exec "$@" 3<&0 4>&1 >/dev/null 2>&1', "sh", program, *flags],
            stdin=subprocess.PIPE, stdout=subprocess.PIPE, bufsize=0)
        self.sent, self.session, self.replies = 0, {}, {}
        self.arrival = threading.Condition()
        threading.Thread(target=self.listen, daemon=True).start()
        target = self.call("Target.createTarget", url="about:blank")
        self.session = self.call("Target.attachToTarget", flatten=True, **target)

    def listen(self):
        rest = b""
        while chunk := self.process.stdout.read(65536):
            *messages, rest = (rest + chunk).split(b"\0")
            with self.arrival:
                self.replies.update((reply.get("id"), reply) for reply in map(json.loads, messages))
                self.arrival.notify_all()

    def send(self, method, **params):
        self.sent += 1
        message = {"id": self.sent, "method": method, "params": params, **self.session}
        self.process.stdin.write(json.dumps(message).encode() + b"\0")

    def call(self, method, **params):
        self.send(method, **params)
        with self.arrival:
            assert self.arrival.wait_for(lambda: self.sent in self.replies, 60), method
        assert "result" in self.replies[self.sent], self.replies[self.sent]
        return self.replies[self.sent]["result"]

    # Returns the expression's value, once it has one.
    def wait_for(self, expression):
        for _ in range(600):
            found = self.call("Runtime.evaluate", expression=expression, returnByValue=True)
            if found["result"].get("value"):
                return found["result"]["value"]
            time.sleep(0.05)
        sys.exit(f"The page never had {expression}")

    def close(self):
        self.session = {}
        self.send("Browser.close")
        self.process.wait(60)


# Returns the field's box.
def open_page(window):
    browser.call("Emulation.setDeviceMetricsOverride", width=window[0], height=window[1],
                 deviceScaleFactor=1, mobile=False)
    browser.call("Runtime.evaluate", expression="document.body.remove(); localStorage.clear()")
    browser.call("Page.navigate", url=f"http://127.0.0.1:{server.server_port}/")
    return browser.wait_for("document.querySelector('.stage')?.getBoundingClientRect().toJSON()")


# Yields each place of the pointer, in pixels, with its time in seconds.
def movements(stroke, box, pixels, interval):
    def place(x, height):
        return box["x"] + x * box["width"] / 1000, box["y"] + (440 - height) * box["width"] / 1000

    at, elapsed = place(*stroke[0]), 0
    yield at, elapsed
    for corner in stroke[1:]:
        if corner == HOLD:
            elapsed += 1
            continue
        start, end = at, place(*corner)
        steps = round(math.dist(start, end) / pixels)
        for step in range(1, steps + 1):
            at = tuple(round(a + (b - a) * step / steps) for a, b in zip(start, end))
            elapsed += interval
            yield at, elapsed


def pointer_event(window, phase, at, button):
    x, y = at
    if window == PHONE:
        kind = {"down": "touchStart", "move": "touchMove", "up": "touchEnd"}[phase]
        touches = [] if phase == "up" else [{"x": x, "y": y}]
        return {"method": "Input.dispatchTouchEvent", "type": kind, "touchPoints": touches}
    kind = {"down": "mousePressed", "move": "mouseMoved", "up": "mouseReleased"}[phase]
    return {"method": "Input.dispatchMouseEvent", "type": kind, "x": x, "y": y, "button": button}


# Drags through points, in centimeters, on a fresh page. A stall is how far across the pointer is
# when the page gets busy, and for how many seconds. `setup` is a script to run first.
def drag(window, stroke, pixels=1, interval=0.008, stall=None, setup="", button="left"):
    box = open_page(window)
    browser.call("Runtime.evaluate", expression=setup)
    path = list(movements(stroke, box, pixels, interval))
    began = time.time()
    for i, (at, elapsed) in enumerate(path):
        time.sleep(max(0, began + elapsed - time.time()))
        event = pointer_event(window, "move" if i else "down", at, button)
        browser.send(timestamp=began + elapsed, **event)
        if stall and at[0] + 1 >= box["x"] + stall[0] * box["width"] / 1000:
            busy = f"for (const end = Date.now() + {stall[1] * 1000}; Date.now() < end;);"
            browser.send("Runtime.evaluate", expression=busy)
            stall = None
    browser.call(timestamp=began + elapsed, **pointer_event(window, "up", at, button))


# Returns the expression's value once the page has drawn what it last heard of.
def read(expression):
    drawn = "new Promise(done => requestAnimationFrame(() => requestAnimationFrame(done)))"
    found = browser.call("Runtime.evaluate", expression=f"{drawn}.then(() => ({expression}))",
                         awaitPromise=True, returnByValue=True)
    return found["result"]["value"]


# Drags, and returns what the page made of it.
def draw(*args, **options):
    drag(*args, **options)
    return browser.wait_for(r"""localStorage.work && !document.querySelector('.drawing') && {
        line: JSON.parse(localStorage.work).line,
        actions: [...document.querySelectorAll('.strip div')]
            .map(it => [it.dataset.kind, Number(it.style.flexGrow)]),
        pins: [...document.querySelectorAll('.pins')]
            .flatMap(it => it.getAttribute('d').match(/(?<=M)[\d.]+/g).map(Number)),
        is_dry: document.body.innerText.includes('ran out of ink'),
    }""")


# `pins` are where the jumps take off and land. Each pause is to last about a second.
def check(name, drawn, moves, pins=()):
    found = " ".join(kind for kind, _ in drawn["actions"] if kind not in ("crouch", "squash"))
    if (found != moves or drawn["is_dry"]
            or any(abs(a - b) > LEEWAY for a, b in zip(drawn["pins"], pins, strict=True))
            or any(kind == "pause" and not 24 <= frames <= 28 for kind, frames in drawn["actions"])):
        faults.append(f"{name}: {drawn['actions']}, with pins at {drawn['pins']}")


# Serves the site and keeps a browser open, and then exits with any faults.
@contextlib.contextmanager
def session():
    global browser, server
    server = http.server.ThreadingHTTPServer(
        ("127.0.0.1", 0), functools.partial(Files, directory=os.environ["SITE"]))
    threading.Thread(target=server.serve_forever, daemon=True).start()
    with tempfile.TemporaryDirectory(ignore_cleanup_errors=True) as profile:
        browser = Browser(profile)
        try:
            yield
        finally:
            browser.close()
    sys.exit("\n".join(faults) or None)
