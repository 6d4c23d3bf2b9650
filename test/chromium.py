"""Opens the built page in Chromium, for the scripts beside this file."""
import contextlib
import functools
import http.server
import json
import os
import shutil
import signal
import subprocess
import sys
import tempfile
import threading


class Chromium:
    """Speaks the DevTools protocol, which Chromium reads from file 3 and writes to file 4."""

    def __init__(self, profile):
        names = [os.environ.get("CHROME"), os.environ.get("CHROME_PATH"), "chromium", "google-chrome"]
        program = next((name for name in names if name and shutil.which(name)), None)
        if program is None:
            sys.exit("can't find Chromium: set CHROME_PATH")

        flags = ["--headless", "--remote-debugging-pipe", f"--user-data-dir={profile}"]
        if os.geteuid() == 0:
            flags.append("--no-sandbox")  # Chromium won't start as root without this.
        self.process = subprocess.Popen(
            ["sh", "-c", 'exec "$@" 3<&0 4>&1 </dev/null >/dev/null 2>&1', "sh", program, *flags],
            stdin=subprocess.PIPE,
            stdout=subprocess.PIPE,
            start_new_session=True,
        )
        self.unread = b""
        self.events = []

    def receive(self):
        while b"\0" not in self.unread:
            self.unread += self.process.stdout.read1() or sys.exit("Chromium has stopped")
        message, self.unread = self.unread.split(b"\0", 1)
        return json.loads(message)

    def call(self, tab, method, **params):
        request = {"id": 1, "method": method, "params": params, **tab}
        self.process.stdin.write(json.dumps(request).encode() + b"\0")
        self.process.stdin.flush()
        while "id" not in (reply := self.receive()):
            self.events.append(reply)
        if "error" in reply:
            sys.exit(f"{method}: {reply['error']}")
        return reply["result"]

    def open(self, address, set_up=""):
        """Opens a tab in front of the others, which runs `set_up` before its page."""
        target = self.call({}, "Target.createTarget", url="about:blank")
        tab = self.call({}, "Target.attachToTarget", flatten=True, **target)
        self.call(tab, "Page.enable")
        self.call(tab, "Page.addScriptToEvaluateOnNewDocument", source=set_up)
        self.events.clear()
        self.call(tab, "Page.navigate", url=address)
        while not any(event["method"] == "Page.loadEventFired" for event in self.events):
            self.events.append(self.receive())
        return tab

    def evaluate(self, tab, steps):
        """Gives what `steps` returns, or else an error."""
        script = f"(async () => {{ {steps} }})()"
        answer = self.call(
            tab, "Runtime.evaluate", expression=script, awaitPromise=True, returnByValue=True
        )
        if "exceptionDetails" in answer:
            return answer["exceptionDetails"]["text"]
        return answer["result"].get("value")

    def close_tab(self, tab):
        target = self.call(tab, "Target.getTargetInfo")["targetInfo"]["targetId"]
        self.call({}, "Target.closeTarget", targetId=target)

    def run(self, address, set_up, steps):
        """Takes `steps` in a tab of their own."""
        tab = self.open(address, set_up)
        answer = self.evaluate(tab, steps)
        self.close_tab(tab)
        return answer

    def close(self):
        os.killpg(self.process.pid, signal.SIGKILL)
        self.process.wait()


class QuietFiles(http.server.SimpleHTTPRequestHandler):
    def log_message(self, *_):
        pass


@contextlib.contextmanager
def open_browser():
    """Serves the built page, and gives a browser and the page's address."""
    signal.signal(signal.SIGALRM, lambda *_: sys.exit("Chromium took over two minutes"))
    signal.alarm(120)
    files = functools.partial(QuietFiles, directory=os.environ["SITE"])
    server = http.server.ThreadingHTTPServer(("127.0.0.1", 0), files)
    threading.Thread(target=server.serve_forever, daemon=True).start()
    address = f"http://127.0.0.1:{server.server_port}"

    with tempfile.TemporaryDirectory(ignore_cleanup_errors=True) as profile:
        browser = Chromium(profile)
        try:
            yield browser, address
        finally:
            browser.close()


@contextlib.contextmanager
def open_site():
    """Gives a function that runs steps in one of the built page's rooms."""
    with open_browser() as (browser, address):
        yield lambda room, set_up, steps: browser.run(f"{address}/?room={room}", set_up, steps)
