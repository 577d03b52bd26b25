"""Drives the built site in a real Chromium, for what Stet's page tests can't do."""
import contextlib
import functools
import http.server
import json
import os
import shutil
import signal
import subprocess
import threading
import time


def serve_site():
    """Serves the built site until the script ends, and returns its address."""

    class Handler(http.server.SimpleHTTPRequestHandler):
        def log_message(self, *_):
            pass

    handler = functools.partial(Handler, directory=os.environ["SITE"])
    server = http.server.ThreadingHTTPServer(("127.0.0.1", 0), handler)
    threading.Thread(target=server.serve_forever, daemon=True).start()
    return f"http://127.0.0.1:{server.server_port}/"


def wait_for(what, answer, seconds=30):
    """Asks until the answer is true, and returns it."""
    deadline = time.monotonic() + seconds
    while not (result := answer()):
        assert time.monotonic() < deadline, f"gave up waiting for {what}"
        time.sleep(0.05)
    return result


class Browser:
    """A Chromium that keeps its storage in the folder `profile`. Leaving its `with` kills it."""

    def __init__(self, profile):
        program = os.environ.get("CHROME_PATH") or shutil.which("chromium")
        flags = ["--headless", "--no-sandbox", "--hide-scrollbars", f"--user-data-dir={profile}"]

        # Chromium reads commands from file 3, and answers on file 4.
        self.process = subprocess.Popen(
            ["sh", "-c", 'exec "$@" --remote-debugging-pipe 3<&0 4>&1 >&2', "sh", program, *flags],
            stdin=subprocess.PIPE,
            stdout=subprocess.PIPE,
            stderr=subprocess.DEVNULL,
            start_new_session=True,
        )
        self.calls = 0
        self.messages = self.read_messages()

    def __enter__(self):
        return self

    def __exit__(self, *_):
        if self.process.poll() is None:
            os.killpg(self.process.pid, signal.SIGKILL)
            self.process.wait()

    def quit(self):
        """Ends in good order, with all of its storage on the disk."""
        with contextlib.suppress(EOFError):
            self.call("Browser.close")
        self.process.wait()

    def call(self, method, session=None, **params):
        self.calls += 1
        command = {"id": self.calls, "method": method, "params": params}
        if session:
            command["sessionId"] = session
        self.process.stdin.write(json.dumps(command).encode() + b"\0")
        self.process.stdin.flush()
        while True:
            message = next(self.messages)
            if message.get("id") == self.calls:
                assert "error" not in message, f"{method}: {message['error']}"
                return message["result"]

    def read_messages(self):
        unread = bytearray()
        while more := self.process.stdout.read1():
            unread += more
            if b"\0" in more:
                *whole, unread = unread.split(b"\0")
                yield from map(json.loads, whole)
        raise EOFError("Chromium has gone")


class Tab:
    def __init__(self, browser):
        # A tab that's behind another isn't drawn, so each has a window of its own.
        target = browser.call("Target.createTarget", url="about:blank", newWindow=True)
        session = browser.call("Target.attachToTarget", flatten=True, **target)["sessionId"]
        self.call = functools.partial(browser.call, session=session)

    def run(self, script):
        answer = self.call("Runtime.evaluate", expression=script, returnByValue=True, awaitPromise=True)
        assert "exceptionDetails" not in answer, f"{script}: {answer['result'].get('description')}"
        return answer["result"].get("value")

    def resize(self, width, height, scale=1):
        self.call(
            "Emulation.setDeviceMetricsOverride",
            width=width,
            height=height,
            deviceScaleFactor=scale,
            mobile=False,
        )

    def visit(self, address):
        self.call("Page.navigate", url=address)
        wait_for("the page", lambda: self.texts(".summary"))

    def texts(self, selector):
        return self.run(f"[...document.querySelectorAll({selector!r})].map(it => it.textContent)")

    def boxes(self, selector):
        return self.run(f"""
            [...document.querySelectorAll({selector!r})].map(it => it.getBoundingClientRect().toJSON())
        """)

    def click(self, label):
        """Clicks the last control that has this label, and waits for the page to be drawn."""
        self.run(f"""
            [...document.querySelectorAll("button, input")]
              .findLast(it => (it.ariaLabel ?? it.textContent) == {label!r}).click()
            new Promise(done => requestAnimationFrame(() => setTimeout(done)))
        """)
