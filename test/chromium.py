"""Drives the built site in a real Chromium, for what a page test can't do to a browser."""
import functools
import http.server
import json
import os
import select
import shutil
import signal
import subprocess
import tempfile
import threading
import time
import traceback
from concurrent.futures import ThreadPoolExecutor

# This only stops a test that's stuck, so it allows for a very busy machine.
PATIENCE = 60

FOUR_PATCHES = ["D4", "B1", "E1", "F6"]
TRUE_ORDER = [
    "Colonel Brandt", "Tom Hay", "Miss Lake", "Lady Vane", "The midnight shower", "Old Moss",
    "Mrs. Pott",
]
SPARE_WARNING = (
    "The spare copy of your saved game couldn’t be used. Without it, a crash of the browser can "
    "undo the last minute of your work."
)


class QuietHandler(http.server.SimpleHTTPRequestHandler):
    def log_message(self, *_):
        pass


@functools.cache
def site_address():
    handler = functools.partial(QuietHandler, directory=os.environ["SITE"])
    server = http.server.ThreadingHTTPServer(("127.0.0.1", 0), handler)
    threading.Thread(target=server.serve_forever, daemon=True).start()
    return f"http://127.0.0.1:{server.server_port}"


def eventually(read, expected):
    deadline = time.monotonic() + PATIENCE
    while (found := read()) != expected:
        assert time.monotonic() < deadline, f"expected {expected!r}, but found {found!r}"
        time.sleep(0.1)


def run(*tests, at_a_time=1):
    """Gives each test a browser of its own, and ends the script."""

    def failure_of(test):
        with Browser() as browser:
            try:
                test(browser)
            except AssertionError:
                return f"failed: {test.__name__}\n{traceback.format_exc()}"

    # The server is started first, so that the tests don't race to start one each.
    site_address()
    with ThreadPoolExecutor(at_a_time) as pool:
        raise SystemExit("\n".join(filter(None, pool.map(failure_of, tests))) or None)


class Browser:
    """A browser with a new profile, which lasts until the end of its `with`."""

    def __enter__(self):
        self.profile = tempfile.mkdtemp()
        self.start()
        return self

    def __exit__(self, *_):
        self.kill()
        shutil.rmtree(self.profile, ignore_errors=True)

    def start(self):
        program = os.environ.get("CHROME") or os.environ.get("CHROME_PATH") or "chromium"

        # Chromium takes commands on descriptor 3, and replies on 4. A GPU rounds colors a little
        # differently from one time to the next, so the canvases don't use one.
        self.process = subprocess.Popen(
            ["sh", "-c", 'exec "$@" 3<&0 4>&1 </dev/null >/dev/null 2>&1', "sh", program,
             "--headless", "--no-sandbox", "--remote-debugging-pipe", "--no-first-run",
             "--disable-background-networking", "--disable-gpu-process-crash-limit",
             "--disable-accelerated-2d-canvas", f"--user-data-dir={self.profile}", "about:blank"],
            stdin=subprocess.PIPE, stdout=subprocess.PIPE, start_new_session=True,
        )
        self.unread, self.last_id = b"", 0

    def kill(self):
        os.killpg(self.process.pid, signal.SIGKILL)
        self.process.wait()

    def send(self, method, session=None, **params):
        self.last_id += 1
        message = {"id": self.last_id, "method": method, "params": params}
        if session:
            message["sessionId"] = session
        self.process.stdin.write(json.dumps(message).encode() + b"\0")
        self.process.stdin.flush()
        while (reply := self.receive()).get("id") != self.last_id:
            pass
        assert "error" not in reply, f"{method}: {reply['error']}"
        return reply["result"]

    def receive(self):
        while b"\0" not in self.unread:
            assert select.select([self.process.stdout], [], [], PATIENCE)[0], "Chromium is stuck"
            more = os.read(self.process.stdout.fileno(), 1 << 20)
            assert more, "Chromium has ended"
            self.unread += more
        reply, self.unread = self.unread.split(b"\0", 1)
        return json.loads(reply)


class Tab:
    def __init__(self, browser, address=None, width=1280, height=800, pixel_ratio=1):
        self.browser = browser
        self.target = browser.send("Target.createTarget", url="about:blank")["targetId"]
        attached = browser.send("Target.attachToTarget", targetId=self.target, flatten=True)
        self.session = attached["sessionId"]
        self.send("Page.enable")
        self.resize(width, height, pixel_ratio)
        if address:
            self.visit(address)

    def send(self, method, **params):
        return self.browser.send(method, self.session, **params)

    def resize(self, width, height, pixel_ratio=1):
        self.send("Emulation.setDeviceMetricsOverride",
                  width=width, height=height, deviceScaleFactor=pixel_ratio, mobile=False)

    def run(self, script):
        reply = self.send("Runtime.evaluate",
                          expression=script, awaitPromise=True, returnByValue=True)
        assert "exceptionDetails" not in reply, f"{script}: {reply['exceptionDetails']}"
        return reply["result"].get("value")

    def visit(self, address):
        self.send("Page.navigate", url=site_address() + address)
        eventually(lambda: self.each("#yard", "it => it.hasAttribute('width')"), [True])

    def refuse_the_spare(self):
        """No page that this tab visits from now on can open IndexedDB."""
        self.send("Page.addScriptToEvaluateOnNewDocument",
                  source="indexedDB.open = () => { throw new DOMException('', 'UnknownError') }")

    def each(self, selector, function):
        return self.run(f"[...document.querySelectorAll({json.dumps(selector)})].map({function})")

    def texts(self, selector):
        return self.each(selector, "it => it.textContent.trim()")

    def expect(self, selector, texts):
        eventually(lambda: self.texts(selector), texts)

    def click(self, label):
        """Presses a control without a pointer, which the glass would follow."""
        eventually(lambda: self.run(f"""{{
          const control = [...document.querySelectorAll("button, input, a")]
            .find(it => (it.ariaLabel ?? it.textContent.trim()) == {json.dumps(label)})
          control?.focus()
          control?.click()
          control != null
        }}"""), True)

    def press(self, key):
        for kind in ("keyDown", "keyUp"):
            self.send("Input.dispatchKeyEvent", type=kind, key=key)

    def sweep(self, patches):
        for patch in patches:
            self.click(f"Sweep {patch}")

    def timeline(self):
        return self.texts(".timetable b")

    def arrange(self, titles):
        for place, title in enumerate(titles):
            steps = self.timeline().index(title) - place
            if steps > 0:
                self.click(f"Move {title}")
                for _ in range(steps):
                    self.press("ArrowUp")
                self.click(f"Move {title}")
                eventually(lambda: self.timeline()[place], title)

    def accuse(self, name):
        for label in ("Name the last to leave the greenhouse", name, f"Name {name}"):
            self.click(label)
