#!/usr/bin/env python3
"""Plays the built page in Chromium, and listens to what Web Audio would send to the headphones.

The page tests stop at the Speaker port. This covers speaker.stet, which is behind it.
"""
import sys

from chromium import open_site

# Chromium's own mixer does the work, but into a recording. Its time passes only when it's told to,
# so a busy machine hears the same as an idle one. It runs at 48 kHz, as most devices do and the
# page's samples don't.
RECORDER = """
window.AudioContext = class extends OfflineAudioContext {
  constructor() { super(2, 4 * 48000, 48000); window.recorder = this }
  async resume() { this.isInterrupted = false }

  run() {
    if (this.isInterrupted) throw Error("the page didn't resume its sound")
    if (this.recording) super.resume(); else this.recording = this.startRendering()
  }

  async pass(seconds) {
    const suspended = this.suspend(this.currentTime + seconds)
    this.run()
    await suspended
  }

  // Each click's time in milliseconds, and the percentage of its energy in the right ear.
  async clicks() {
    this.run()
    const sound = await this.recording
    const left = sound.getChannelData(0), right = sound.getChannelData(1)
    const energy = (ear, at) => ear.slice(at, at + 2200).reduce((sum, it) => sum + it * it, 0)
    const found = []
    for (let at = 0; at < sound.length; at++) {
      if (Math.max(Math.abs(left[at]), Math.abs(right[at])) < 0.02) continue
      const share = energy(right, at) / (energy(left, at) + energy(right, at))
      found.push([Math.floor(at / 48), Math.round(100 * share)])
      at += 2200
    }
    return found
  }
}

window.press = async label => {
  const find = () => document.querySelector(`[aria-label="${label}"]`)
  await until(find)
  find().click()
  await pause()
}
"""

# Each has a title, a room, the player's steps, and the clicks that they hear. A meter to the wall
# is 233 ms. Room 1's wall is 4.2 m to the right of A, and 1.8 m to the right of C.
CASES = [
    (
        "a wall on the right is heard in the right ear",
        1,
        'await press("Dark room from A")',
        [[0, 50], [979, 99]],
    ),
    (
        "a wall on the left is heard in the left ear, and one ahead in both",
        2,
        'await press("Dark room from A")',
        [[0, 50], [233, 1], [606, 50]],
    ),
    (
        "a picked echo is heard alone",
        2,
        'await press("Later at A"); await recorder.pass(1); await press("Later at A")',
        [[0, 50], [233, 1], [1000, 50], [1606, 50]],
    ),
    (
        "Together has one click, and both rooms' echoes",
        1,
        'await press("Panel 1"); await press("Together from A")',
        [[0, 50], [186, 50], [979, 99]],
    ),
    (
        "a new click cuts off the echoes of the one before",
        1,
        'await press("Dark room from A"); await recorder.pass(0.4); await press("Dark room from C")',
        [[0, 50], [400, 50], [819, 99]],
    ),
    (
        "leaving a room cuts off its echoes",
        1,
        'await press("Dark room from A"); await recorder.pass(0.4); await press("Room 2")',
        [[0, 50]],
    ),
    (
        "the sound comes back after a phone call",
        1,
        """await press("Dark room from C"); await recorder.pass(2)
        recorder.isInterrupted = true; await press("Dark room from C")""",
        [[0, 50], [419, 99], [2000, 50], [2419, 99]],
    ),
]


def main():
    failures = 0
    with open_site() as open_tab:
        for title, room, steps, expected in CASES:
            with open_tab(f"/?room={room}", RECORDER) as tab:
                heard = tab.evaluate(f"{steps}; return recorder.clicks()")
            if heard != expected:
                failures += 1
                print(f"failed: {title}\n  expected {expected}\n  heard    {heard}")

    sys.exit(1 if failures else 0)


main()
