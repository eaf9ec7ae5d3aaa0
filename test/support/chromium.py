"""Plays the built site in Chromium, through DevTools, for what a page test can't do or see."""
import contextlib
import functools
import http.server
import json
import os
import select
import shutil
import subprocess
import sys
import tempfile
import threading
import time

PATIENCE_SECONDS = 60


class QuietHandler(http.server.SimpleHTTPRequestHandler):
    def log_message(self, *_):
        pass


class Tab:
    def __init__(self, browser, address):
        self.address = address
        self.browser, self.unread, self.last_id, self.session = browser, b"", 0, None
        target = self.call("Target.createTarget", url="about:blank")["targetId"]
        self.session = self.call("Target.attachToTarget", targetId=target, flatten=True)["sessionId"]
        self.call(
            "Emulation.setDeviceMetricsOverride",
            width=1280, height=800, deviceScaleFactor=1, mobile=False,
        )

    def call(self, method, **params):
        self.last_id += 1
        request = {"id": self.last_id, "method": method, "params": params}
        if self.session and not method.startswith(("Browser.", "Target.")):
            request["sessionId"] = self.session
        self.browser.stdin.write(json.dumps(request).encode() + b"\0")
        self.browser.stdin.flush()
        while (reply := self.next_message()).get("id") != self.last_id:
            pass
        assert "error" not in reply, reply
        return reply["result"]

    def next_message(self):
        while b"\0" not in self.unread:
            is_ready = select.select([self.browser.stdout], [], [], PATIENCE_SECONDS)[0]
            more = is_ready and os.read(self.browser.stdout.fileno(), 1 << 20)
            assert more, "Chromium has stopped answering"
            self.unread += more
        message, self.unread = self.unread.split(b"\0", 1)
        return json.loads(message)

    def run(self, script):
        reply = self.call("Runtime.evaluate", expression=script, returnByValue=True, awaitPromise=True)
        assert "exceptionDetails" not in reply, reply
        return reply["result"].get("value")

    def open(self, progress, script=""):
        """Opens the page with this save, after running the script."""
        store = f"localStorage.setItem('progress', {json.dumps(json.dumps(progress))});"
        self.call("Page.enable")
        self.call("Page.addScriptToEvaluateOnNewDocument", source=store + script)
        self.call("Page.navigate", url=self.address)
        self.wait_for_text("Start over")

    def wait_for_text(self, text):
        wait_until(lambda: text in (self.run("document.body?.innerText") or ""), f"it says {text}")

    def wait_for_frames(self):
        """Waits until the page has painted its latest move."""
        self.run("new Promise(done => requestAnimationFrame(() => requestAnimationFrame(done)))")

    def press(self, label):
        self.run(f"""[...document.querySelectorAll("button")]
            .find(it => (it.ariaLabel ?? it.innerText).startsWith({json.dumps(label)})).click()""")


def save_of(display, stack):
    """The save of someone who has come as far as this display, with each cluster's oranges in it."""
    placements = [
        {"cluster": cluster, "oranges": [dict(zip("xyz", orange)) for orange in oranges]}
        for cluster, oranges in stack.items()
    ]
    return {"showing": display, "earned": display, "stacks": {display: placements}}


def wait_until(condition, what):
    deadline = time.monotonic() + PATIENCE_SECONDS
    while not condition():
        assert time.monotonic() < deadline, f"it never came true that {what}"
        time.sleep(0.2)


@contextlib.contextmanager
def open_tab(*flags):
    program = os.environ.get("CHROME") or os.environ.get("CHROME_PATH") or shutil.which("chromium")
    if not program:
        with open(os.environ["SKIP_FILE"], "w") as reason:
            reason.write("there's no Chromium")
        sys.exit(0)

    handler = functools.partial(QuietHandler, directory=os.environ["SITE"])
    server = http.server.ThreadingHTTPServer(("127.0.0.1", 0), handler)
    threading.Thread(target=server.serve_forever, daemon=True).start()
    with tempfile.TemporaryDirectory(ignore_cleanup_errors=True) as profile:
        # DevTools talks on descriptors 3 and 4. Chromium won't run as root in its own sandbox.
        command = [
            "sh", "-c", 'exec "$@" 3<&0 4>&1 </dev/null >/dev/null 2>&1', "sh",
            program, "--headless", "--remote-debugging-pipe", f"--user-data-dir={profile}",
            *(["--no-sandbox"] if os.geteuid() == 0 else []), *flags,
        ]
        browser = subprocess.Popen(command, stdin=subprocess.PIPE, stdout=subprocess.PIPE)
        try:
            yield Tab(browser, f"http://127.0.0.1:{server.server_port}/")
        finally:
            browser.terminate()
            browser.wait()
