"""Opens the built page in Chromium, for the scripts beside this file."""
import contextlib
import functools
import http.server
import json
import os
import shutil
import signal
import subprocess
import sys
import tempfile
import threading

# Every tab has these, for a script's own steps to use.
WAITS = """
window.pause = (ms = 20) => new Promise(done => setTimeout(done, ms))
window.until = async condition => { while (!condition()) await pause(10) }
"""


class Chromium:
    """Speaks the DevTools protocol, which Chromium reads from file 3 and writes to file 4."""

    def __init__(self, profile):
        names = [os.environ.get("CHROME"), os.environ.get("CHROME_PATH"), "chromium", "google-chrome"]
        program = next((name for name in names if name and shutil.which(name)), None)
        if program is None:
            sys.exit("can't find Chromium: set CHROME_PATH")

        flags = ["--headless", "--remote-debugging-pipe", f"--user-data-dir={profile}"]
        if os.geteuid() == 0:
            flags.append("--no-sandbox")  # Chromium won't start as root without this.
        self.process = subprocess.Popen(
            ["sh", "-c", 'exec "$@" 3<&0 4>&1 </dev/null >/dev/null 2>&1', "sh", program, *flags],
            stdin=subprocess.PIPE,
            stdout=subprocess.PIPE,
            start_new_session=True,
        )
        self.unread = b""
        self.events = []

    def receive(self):
        while b"\0" not in self.unread:
            self.unread += self.process.stdout.read1() or sys.exit("Chromium has stopped")
        message, self.unread = self.unread.split(b"\0", 1)
        return json.loads(message)

    def call(self, session, method, **params):
        request = {"id": 1, "method": method, "params": params, **session}
        self.process.stdin.write(json.dumps(request).encode() + b"\0")
        self.process.stdin.flush()
        while "id" not in (reply := self.receive()):
            self.events.append(reply)
        if "error" in reply:
            sys.exit(f"{method}: {reply['error']}")
        return reply["result"]

    def wait_for(self, method):
        while not any(event["method"] == method for event in self.events):
            self.events.append(self.receive())

    def close(self):
        os.killpg(self.process.pid, signal.SIGKILL)
        self.process.wait()


class Tab:
    """Opens in front of the others, runs `set_up` before its page, and closes after its `with`."""

    def __init__(self, browser, address, set_up):
        self.browser = browser
        self.target = browser.call({}, "Target.createTarget", url="about:blank")
        self.session = browser.call({}, "Target.attachToTarget", flatten=True, **self.target)
        self.call("Page.enable")
        for source in (WAITS, set_up):
            self.call("Page.addScriptToEvaluateOnNewDocument", source=source)
        browser.events.clear()
        self.call("Page.navigate", url=address)
        browser.wait_for("Page.loadEventFired")

    def __enter__(self):
        return self

    def __exit__(self, *_):
        self.browser.call({}, "Target.closeTarget", **self.target)

    def call(self, method, **params):
        return self.browser.call(self.session, method, **params)

    def evaluate(self, steps):
        """Gives what `steps` returns. If they throw an error, the script fails."""
        script = f"(async () => {{ {steps} }})()"
        answer = self.call("Runtime.evaluate", expression=script, awaitPromise=True, returnByValue=True)
        if error := answer.get("exceptionDetails"):
            sys.exit(f"failed: {steps}\n  {error.get('exception', {}).get('description', error['text'])}")
        return answer["result"].get("value")


class QuietFiles(http.server.SimpleHTTPRequestHandler):
    def log_message(self, *_):
        pass


@contextlib.contextmanager
def open_site():
    """Serves the built page, and gives a function that opens one of its paths in a new Tab."""
    signal.signal(signal.SIGALRM, lambda *_: sys.exit("Chromium took over two minutes"))
    signal.alarm(120)
    files = functools.partial(QuietFiles, directory=os.environ["SITE"])
    server = http.server.ThreadingHTTPServer(("127.0.0.1", 0), files)
    threading.Thread(target=server.serve_forever, daemon=True).start()
    address = f"http://127.0.0.1:{server.server_port}"

    with tempfile.TemporaryDirectory(ignore_cleanup_errors=True) as profile:
        browser = Chromium(profile)
        try:
            yield lambda path, set_up="": Tab(browser, address + path, set_up)
        finally:
            browser.close()
