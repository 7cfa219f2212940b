"""Opens the built site in Chromium, for the faults that Stet's page tests can't cause."""
import functools
import http.server
import json
import os
import shutil
import subprocess
import tempfile
import threading
import time


class QuietHandler(http.server.SimpleHTTPRequestHandler):
    def log_message(self, *_):
        pass


class Browser:
    """A fresh browser, which `test` closes when it ends."""

    def __init__(self, test):
        handler = functools.partial(QuietHandler, directory=os.environ["SITE"])
        server = http.server.ThreadingHTTPServer(("127.0.0.1", 0), handler)
        threading.Thread(target=server.serve_forever, daemon=True).start()
        test.addCleanup(server.server_close)
        test.addCleanup(server.shutdown)
        self.address = f"http://127.0.0.1:{server.server_port}/"

        profile = tempfile.mkdtemp()
        test.addCleanup(shutil.rmtree, profile, ignore_errors=True)
        command = [os.environ.get("CHROME_PATH", "chromium"), "--headless"]
        command += ["--remote-debugging-pipe", f"--user-data-dir={profile}"]
        if os.environ.get("STET_NO_BROWSER_SANDBOX"):
            command.append("--no-sandbox")

        # Chromium reads commands from descriptor 3, answers on 4, and ends when they're closed.
        shell = ["sh", "-c", 'exec "$@" 3<&0 4>&1 >/dev/null 2>&1', "sh"]
        pipes = dict(stdin=subprocess.PIPE, stdout=subprocess.PIPE, bufsize=0)
        self.process = subprocess.Popen(shell + command, **pipes)
        test.addCleanup(self.process.communicate)
        self.calls, self.unread = 0, b""

    def call(self, session, method, **params):
        self.calls += 1
        request = dict(id=self.calls, method=method, params=params, **session)
        self.process.stdin.write(json.dumps(request).encode() + b"\0")
        while True:
            while b"\0" not in self.unread:
                more = self.process.stdout.read(65536)
                assert more, "Chromium ended, or couldn't start"
                self.unread += more
            message, self.unread = self.unread.split(b"\0", 1)
            reply = json.loads(message)
            if reply.get("id") == self.calls:
                assert "result" in reply, reply
                return reply["result"]


class Tab:
    """A window of its own in `browser`, which shares its storage with the others there."""

    def __init__(self, browser):
        self.browser = browser
        target = browser.call({}, "Target.createTarget", url="about:blank", newWindow=True)
        self.session = browser.call({}, "Target.attachToTarget", flatten=True, **target)
        self.call("Page.enable")

    def call(self, method, **params):
        return self.browser.call(self.session, method, **params)

    def run(self, script):
        reply = self.call("Runtime.evaluate", expression=script, returnByValue=True)
        assert "exceptionDetails" not in reply, reply
        return reply["result"].get("value")

    def wait_until(self, script):
        deadline = time.monotonic() + 30
        while not self.run(f"Boolean({script})"):
            assert time.monotonic() < deadline, f"{script} stayed false on: {self.text()}"
            time.sleep(0.05)

    def visit(self, fault=""):
        """Loads the page, after running the script `fault` in it."""
        added = self.call("Page.addScriptToEvaluateOnNewDocument", source=fault + ";")
        self.run("window.isOld = true")
        self.call("Page.navigate", url=self.browser.address)
        self.wait_until("!window.isOld && document.querySelector('footer')")
        self.call("Page.removeScriptToEvaluateOnNewDocument", **added)

    def text(self):
        return " ".join(self.run("document.body.innerText").split())

    def wait_for_text(self, text):
        self.wait_until(f"document.body.innerText.includes({json.dumps(text)})")

    def click(self, label, just_after=""):
        """Presses the first button whose name begins with `label`.

        No timer runs between the script `just_after` and the press.
        """
        button = f"""[...document.querySelectorAll("button")]
            .find(it => (it.ariaLabel ?? it.textContent).startsWith({json.dumps(label)}))"""
        self.wait_until(button)
        self.run(f"{just_after}; {button}.click()")

    def type(self, label, text):
        """Fills in the field whose label begins with `label`."""
        field = f"""[...document.querySelectorAll("label")]
            .find(it => it.textContent.startsWith({json.dumps(label)}))?.querySelector("input")"""
        self.wait_until(field)
        self.run(f"({field}).value = {json.dumps(text)}")
        self.run(f"{field}.dispatchEvent(new Event('input', {{ bubbles: true }}))")

    def freeze(self):
        """Stops the page's timers and events, as a phone does with one in the background."""
        self.call("Page.setWebLifecycleState", state="frozen")

    def wake(self):
        self.call("Page.setWebLifecycleState", state="active")
        self.call("Emulation.setFocusEmulationEnabled", enabled=True)

    def wait_until_saved(self):
        """The page objects to being left until its changes are on disk."""
        self.wait_until("dispatchEvent(new Event('beforeunload', { cancelable: true }))")
