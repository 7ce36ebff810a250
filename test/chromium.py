"""Drives the built page in Chromium, for what Stet's page tests can't do.

Their clock stands still while the page works, and they have no forced colours. This speaks
Chromium's DevTools protocol over a pipe.
"""
import contextlib
import fcntl
import functools
import http.server
import json
import os
import pathlib
import shutil
import signal
import subprocess
import tempfile
import threading
import time

FIRST_RELEASE = (pathlib.Path(__file__).parent / "../site/src/golden/first_release.json").read_text()


class QuietHandler(http.server.SimpleHTTPRequestHandler):
    def log_message(self, *_):
        pass


@contextlib.contextmanager
def open_tab():
    """Serves the site that $SITE names, and gives a tab that can visit it."""
    handler = functools.partial(QuietHandler, directory=os.environ["SITE"])
    server = http.server.ThreadingHTTPServer(("127.0.0.1", 0), handler)
    threading.Thread(target=server.serve_forever, daemon=True).start()
    (its_input, commands), (replies, its_output) = os.pipe(), os.pipe()

    def connect_pipes():
        copies = [fcntl.fcntl(end, fcntl.F_DUPFD, 5) for end in (its_input, its_output)]
        os.dup2(copies[0], 3)
        os.dup2(copies[1], 4)

    program = os.environ.get("CHROME_PATH") or shutil.which("chromium")
    with tempfile.TemporaryDirectory(ignore_cleanup_errors=True) as profile:
        flags = ["--headless", "--remote-debugging-pipe", f"--user-data-dir={profile}"]
        if os.environ.get("STET_NO_BROWSER_SANDBOX") == "1":
            flags.append("--no-sandbox")
        browser = subprocess.Popen(
            [program, *flags],
            preexec_fn=connect_pipes,
            close_fds=False,
            start_new_session=True,
            stderr=subprocess.DEVNULL,
        )
        os.close(its_input)
        os.close(its_output)
        try:
            yield Tab(commands, replies, f"http://127.0.0.1:{server.server_port}")
        finally:
            os.killpg(browser.pid, signal.SIGKILL)
            browser.wait()


class Tab:
    def __init__(self, commands, replies, address):
        self.commands, self.replies, self.address = open(commands, "wb"), replies, address
        self.last_id, self.unread, self.session = 0, b"", {}
        target = self.call("Target.createTarget", url="about:blank")
        self.session = self.call("Target.attachToTarget", flatten=True, **target)

    def send(self, method, **params):
        """Doesn't wait for the page, just as a finger doesn't."""
        self.last_id += 1
        message = {"id": self.last_id, "method": method, "params": params, **self.session}
        self.commands.write(json.dumps(message).encode() + b"\0")
        self.commands.flush()

    def call(self, method, **params):
        self.send(method, **params)
        while True:
            while b"\0" not in self.unread:
                more = os.read(self.replies, 1 << 20)
                assert more, "Chromium has gone"
                self.unread += more
            text, self.unread = self.unread.split(b"\0", 1)
            reply = json.loads(text)
            assert "error" not in reply, reply
            if reply.get("id") == self.last_id:
                return reply["result"]

    def run(self, script):
        answer = self.call(
            "Runtime.evaluate", expression=script, awaitPromise=True, returnByValue=True
        )
        assert "exceptionDetails" not in answer, answer
        return answer["result"].get("value")

    def wait_until(self, condition):
        deadline = time.monotonic() + 120
        while not self.run(f"Boolean({condition})"):
            assert time.monotonic() < deadline, f"never true: {condition}"
            time.sleep(0.05)

    def set_screen(self, width, height, is_touch=False, pixel_ratio=1):
        self.call(
            "Emulation.setDeviceMetricsOverride",
            width=width,
            height=height,
            deviceScaleFactor=pixel_ratio,
            mobile=is_touch,
        )
        self.call("Emulation.setTouchEmulationEnabled", enabled=is_touch)

    def slow_down(self, times):
        self.call("Emulation.setCPUThrottlingRate", rate=times)

    def load(self, saved=None):
        """Opens the page afresh, on the given game or else on the one that's saved."""
        self.call("Page.navigate", url=f"{self.address}/icon.svg")
        self.wait_until("location.pathname == '/icon.svg'")
        if saved is not None:
            self.run(f"localStorage.setItem('pond', {json.dumps(saved)})")
        self.call("Page.navigate", url=self.address)
        self.wait_until("document.querySelector('.nursery')")

    def settle(self):
        """Waits until the page has drawn, and whatever was fading in has finished."""
        self.run("new Promise(done => requestAnimationFrame(() => requestAnimationFrame(done)))")
        self.wait_until(
            "document.getAnimations().every(it => it.effect.getTiming().iterations > 1)"
        )

    def texts(self, selector):
        return self.run(f"{matches(selector)}.map(it => it.textContent)")

    def boxes(self, selector):
        return self.run(f"{matches(selector)}.map(it => it.getBoundingClientRect().toJSON())")

    def reveal(self, selector):
        """Scrolls to the first match, and gives the point at its middle."""
        self.run(f"{matches(selector)}[0].scrollIntoView({{block: 'nearest'}})")
        box = self.boxes(selector)[0]
        return {"x": box["x"] + box["width"] / 2, "y": box["y"] + box["height"] / 2}

    # A press carries the time when it was made, as it does from a real device.
    def touch(self, phase, points, when):
        event = {"type": f"touch{phase}", "touchPoints": points, "timestamp": when}
        self.send("Input.dispatchTouchEvent", **event)

    def tap(self, point, when):
        self.touch("Start", [point], when)
        self.touch("End", [], when)

    def click(self, point, when):
        button = {"button": "left", "clickCount": 1, **point}
        for phase in ["mousePressed", "mouseReleased"]:
            self.send("Input.dispatchMouseEvent", type=phase, timestamp=when, **button)

    def press_enter(self, when):
        key = {"key": "Enter", "windowsVirtualKeyCode": 13, "text": "\r"}
        for phase in ["keyDown", "keyUp"]:
            self.send("Input.dispatchKeyEvent", type=phase, timestamp=when, **key)


def matches(selector):
    return f"[...document.querySelectorAll({json.dumps(selector)})]"
