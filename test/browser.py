"""Drives the built page in Chromium, for what a page test can't see, such as printing."""
import contextlib
import functools
import http.server
import json
import os
import select
import shutil
import signal
import subprocess
import tempfile
import threading
import time

PATIENCE = 60  # Seconds to wait for anything, on however slow a machine.


class Tab:
    """One tab, which is spoken to in Chromium's DevTools protocol."""

    def __init__(self, chromium):
        self.chromium, self.unread, self.events = chromium, b"", []
        self.last_id, self.session = 0, {}
        target = self.call("Target.createTarget", url="about:blank")
        self.session = self.call("Target.attachToTarget", flatten=True, **target)
        self.call("Page.enable")

    def receive(self):
        while b"\0" not in self.unread:
            assert select.select([self.chromium.stdout], [], [], PATIENCE)[0], "Chromium is silent"
            more = self.chromium.stdout.read(1 << 16)
            assert more, "Chromium has ended"
            self.unread += more
        message, self.unread = self.unread.split(b"\0", 1)
        return json.loads(message)

    def call(self, method, **params):
        self.last_id += 1
        request = {"id": self.last_id, "method": method, "params": params, **self.session}
        self.chromium.stdin.write(json.dumps(request).encode() + b"\0")
        while (message := self.receive()).get("id") != self.last_id:
            self.events.append(message)
        assert "error" not in message, message
        return message["result"]

    def event(self, method):
        """Waits for an event, and returns its details."""
        while not (found := [each for each in self.events if each["method"] == method]):
            self.events.append(self.receive())
        self.events.remove(found[0])
        return found[0]["params"]

    def evaluate(self, expression):
        reply = self.call("Runtime.evaluate", expression=expression, returnByValue=True)
        assert "exceptionDetails" not in reply, reply
        return reply["result"].get("value")

    def wait_for(self, expression):
        deadline = time.monotonic() + PATIENCE
        while not (value := self.evaluate(expression)):
            assert time.monotonic() < deadline, f"this never came true: {expression}"
            time.sleep(0.05)
        return value

    def click(self, label):
        """Clicks with the mouse, once the button is uncovered and has stopped moving."""
        x, y = self.wait_for("""(() => {
          const button = [...document.querySelectorAll("button")]
            .find(it => it.checkVisibility() && it.textContent.trim() == %s)
          if (!button || document.getAnimations().length) return null
          const box = button.getBoundingClientRect()
          const middle = [box.x + box.width / 2, box.y + box.height / 2]
          return button.contains(document.elementFromPoint(...middle)) && middle
        })()""" % json.dumps(label))
        for step in "mousePressed", "mouseReleased":
            self.call("Input.dispatchMouseEvent", type=step, x=x, y=y, button="left", clickCount=1)

    def open_file(self, path):
        """Opens a plan through the menu and the browser's file chooser."""
        self.call("Page.setInterceptFileChooserDialog", enabled=True)
        self.click("Plans")
        self.click("Open a file…")
        chooser = self.event("Page.fileChooserOpened")
        self.call("DOM.setFileInputFiles", files=[path], backendNodeId=chooser["backendNodeId"])


class QuietHandler(http.server.SimpleHTTPRequestHandler):
    def log_message(self, *_):
        pass


@contextlib.contextmanager
def serve_site():
    """Gives the page's address, and a folder for a browser's profile."""
    handler = functools.partial(QuietHandler, directory=os.environ["SITE"])
    with (
        http.server.ThreadingHTTPServer(("127.0.0.1", 0), handler) as server,
        tempfile.TemporaryDirectory(ignore_cleanup_errors=True) as profile,
    ):
        threading.Thread(target=server.serve_forever, daemon=True).start()
        try:
            yield f"http://127.0.0.1:{server.server_port}/", profile
        finally:
            server.shutdown()


@contextlib.contextmanager
def open_page(address, profile):
    """Starts a browser, which is killed at the end as a crash would kill it."""
    program = os.environ.get("CHROME_PATH") or shutil.which("chromium")
    assert program, "put chromium on PATH, or set CHROME_PATH"
    flags = ["--headless", "--remote-debugging-pipe", "--window-size=1400,1000"]
    flags += [f"--user-data-dir={profile}", "--disable-background-networking"]
    if os.environ.get("STET_NO_BROWSER_SANDBOX"):
        flags.append("--no-sandbox")

    # Chromium reads the protocol from descriptor 3, and writes it to 4.
    command = ["sh", "-c", 'exec "$@" 3<&0 4>&1 >/dev/null 2>&1', "sh", program, *flags]
    pipe = subprocess.PIPE
    chromium = subprocess.Popen(command, stdin=pipe, stdout=pipe, bufsize=0, start_new_session=True)
    try:
        tab = Tab(chromium)
        tab.call("Page.navigate", url=address)
        tab.wait_for("!!document.querySelector('.figures')")
        yield tab
    finally:
        os.killpg(chromium.pid, signal.SIGKILL)
        chromium.wait()
