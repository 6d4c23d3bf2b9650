#!/usr/bin/env python3
"""Plays the built page in Chromium, and listens to what Web Audio would send to the headphones.

The page tests stop at the Speaker port. This covers speaker.stet, which is behind it.
"""
import functools
import http.server
import json
import os
import shutil
import signal
import subprocess
import sys
import tempfile
import threading

# Chromium's own mixer does the work, but into a recording. Its time passes only when it's told to,
# so a busy machine hears the same as an idle one. It runs at 48 kHz, as most devices do and the
# page's samples don't.
RECORDER = """
window.AudioContext = class extends OfflineAudioContext {
  constructor() { super(2, 4 * 48000, 48000); window.recorder = this }
  async resume() { this.isInterrupted = false }

  run() {
    if (this.isInterrupted) throw Error("the page didn't resume its sound")
    if (this.recording) super.resume(); else this.recording = this.startRendering()
  }

  async pass(seconds) {
    const pause = this.suspend(this.currentTime + seconds)
    this.run()
    await pause
  }

  // Each click's time in milliseconds, and the percentage of its energy in the right ear.
  async clicks() {
    this.run()
    const sound = await this.recording
    const left = sound.getChannelData(0), right = sound.getChannelData(1)
    const energy = (ear, at) => ear.slice(at, at + 2200).reduce((sum, it) => sum + it * it, 0)
    const found = []
    for (let at = 0; at < sound.length; at++) {
      if (Math.max(Math.abs(left[at]), Math.abs(right[at])) < 0.02) continue
      const share = energy(right, at) / (energy(left, at) + energy(right, at))
      found.push([Math.floor(at / 48), Math.round(100 * share)])
      at += 2200
    }
    return found
  }
}

window.press = async label => {
  const find = () => document.querySelector(`[aria-label="${label}"]`)
  const pause = () => new Promise(done => setTimeout(done, 20))
  while (!find()) await pause()
  find().click()
  await pause()
}
"""

# Each has a title, a room, the player's steps, and the clicks that they hear. A meter to the wall
# is 233 ms. Room 1's wall is 4.2 m to the right of A, and 1.8 m to the right of C.
CASES = [
    (
        "a wall on the right is heard in the right ear",
        1,
        'await press("Dark room from A")',
        [[0, 50], [979, 99]],
    ),
    (
        "a wall on the left is heard in the left ear, and one ahead in both",
        2,
        'await press("Dark room from A")',
        [[0, 50], [233, 1], [606, 50]],
    ),
    (
        "a new click cuts off the echoes of the one before",
        1,
        'await press("Dark room from A"); await recorder.pass(0.4); await press("Dark room from C")',
        [[0, 50], [400, 50], [819, 99]],
    ),
    (
        "leaving a room cuts off its echoes",
        1,
        'await press("Dark room from A"); await recorder.pass(0.4); await press("Room 2")',
        [[0, 50]],
    ),
    (
        "the sound comes back after a phone call",
        1,
        """await press("Dark room from C"); await recorder.pass(2)
        recorder.isInterrupted = true; await press("Dark room from C")""",
        [[0, 50], [419, 99], [2000, 50], [2419, 99]],
    ),
]


class Chromium:
    """Speaks the DevTools protocol, which Chromium reads from file 3 and writes to file 4."""

    def __init__(self, profile):
        names = [os.environ.get("CHROME"), os.environ.get("CHROME_PATH"), "chromium", "google-chrome"]
        program = next((name for name in names if name and shutil.which(name)), None)
        if program is None:
            sys.exit("can't find Chromium: set CHROME_PATH")

        flags = ["--headless", "--remote-debugging-pipe", f"--user-data-dir={profile}"]
        if os.geteuid() == 0:
            flags.append("--no-sandbox")  # Chromium won't start as root without this.
        self.process = subprocess.Popen(
            ["sh", "-c", 'exec "$@" 3<&0 4>&1 </dev/null >/dev/null 2>&1', "sh", program, *flags],
            stdin=subprocess.PIPE,
            stdout=subprocess.PIPE,
            start_new_session=True,
        )
        self.unread = b""
        self.events = []

    def receive(self):
        while b"\0" not in self.unread:
            self.unread += self.process.stdout.read1() or sys.exit("Chromium has stopped")
        message, self.unread = self.unread.split(b"\0", 1)
        return json.loads(message)

    def call(self, tab, method, **params):
        request = {"id": 1, "method": method, "params": params, **tab}
        self.process.stdin.write(json.dumps(request).encode() + b"\0")
        self.process.stdin.flush()
        while "id" not in (reply := self.receive()):
            self.events.append(reply)
        if "error" in reply:
            sys.exit(f"{method}: {reply['error']}")
        return reply["result"]

    def play(self, address, steps):
        """Takes the steps in a new tab, and gives the clicks that were heard, or else an error."""
        target = self.call({}, "Target.createTarget", url="about:blank")
        tab = self.call({}, "Target.attachToTarget", flatten=True, **target)
        self.call(tab, "Page.enable")
        self.call(tab, "Page.addScriptToEvaluateOnNewDocument", source=RECORDER)
        self.events.clear()
        self.call(tab, "Page.navigate", url=address)
        while not any(event["method"] == "Page.loadEventFired" for event in self.events):
            self.events.append(self.receive())

        script = f"(async () => {{ {steps}; return recorder.clicks() }})()"
        answer = self.call(
            tab, "Runtime.evaluate", expression=script, awaitPromise=True, returnByValue=True
        )
        self.call({}, "Target.closeTarget", **target)
        if "exceptionDetails" in answer:
            return answer["exceptionDetails"]["text"]
        return answer["result"]["value"]

    def close(self):
        os.killpg(self.process.pid, signal.SIGKILL)
        self.process.wait()


class QuietFiles(http.server.SimpleHTTPRequestHandler):
    def log_message(self, *_):
        pass


def main():
    signal.signal(signal.SIGALRM, lambda *_: sys.exit("Chromium took over two minutes"))
    signal.alarm(120)
    files = functools.partial(QuietFiles, directory=os.environ["SITE"])
    server = http.server.ThreadingHTTPServer(("127.0.0.1", 0), files)
    threading.Thread(target=server.serve_forever, daemon=True).start()

    failures = 0
    with tempfile.TemporaryDirectory(ignore_cleanup_errors=True) as profile:
        browser = Chromium(profile)
        try:
            for title, room, steps, expected in CASES:
                heard = browser.play(f"http://127.0.0.1:{server.server_port}/?room={room}", steps)
                if heard != expected:
                    failures += 1
                    print(f"failed: {title}\n  expected {expected}\n  heard    {heard}")
        finally:
            browser.close()

    sys.exit(1 if failures else 0)


main()
