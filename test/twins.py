#!/usr/bin/env python3
"""Plays two rooms that differ only in their hidden walls, and expects the page to look the same.

Whatever a view drew of a dark room's echoes or walls, as a shape, a word or a style, would tell them
apart. This reads the page's whole markup, which the page tests can't.
"""
import os.path
import sys

from chromium import open_site

# These have the same spots, and five panels of the same length. From A, B and C, the first has 4, 5
# and 3 echoes, and the second has 4, 3 and 5. The fingerprint in catalog.tests keeps them so.
TWINS = (66, 149)

WATCHER = """
localStorage.clear()

// The page as it's drawn, but for the room's name and the two things that it may give away: the
// ring's reach, and the counts. stations.tests checks that those have been listened for.
function look() {
  const page = document.documentElement.cloneNode(true)
  const each = (selector, change) => page.querySelectorAll(selector).forEach(change)
  each(".headline h2, nav [aria-current]", it => it.replaceWith("the room's name"))
  each(".ring", it => { it.removeAttribute("r"); it.style.animationDuration = "1s" })
  each(".tally.counted", it => { it.textContent = "a count" })
  return page.outerHTML
}

const send = (type, key, repeat) => document.querySelector("main").dispatchEvent(
  new KeyboardEvent(type, { key, code: key, repeat, bubbles: true, cancelable: true }))

// Gives a function that returns each way that the page has looked since it was last called.
window.watch = async () => {
  await until(() => document.querySelector("main"))
  await pause()
  const seen = [look()]
  let was_sounding = false
  new MutationObserver(() => {
    const now = look(), is_sounding = document.querySelector(".ring") != null
    if (now != seen.at(-1)) seen.push(now)
    if (was_sounding && !is_sounding) window.on_silence()
    was_sounding = is_sounding
  }).observe(document, { subtree: true, childList: true, attributes: true, characterData: true })
  return () => seen.splice(0)
}

window.hold = async (key, steps) => {
  for (let step = 0; step < steps; step++) { send("keydown", key, step > 0); await pause() }
}

window.tap = async key => { await hold(key, 1); send("keyup", key, false); await pause() }

// Taps a key, and waits until the clicks that follow are over.
window.hear = key => Promise.all([new Promise(done => { window.on_silence = done }), tap(key)])
"""

UNHELPED = [
    ("with the strip switched off", 'await tap("s")'),
    ("in a click in the dark room", 'await hear("d")'),
    ("as a panel comes out", 'await hear("1")'),
    # From B, the second room has no fourth or fifth echo. A count would bring B's total, so the
    # first step cuts Both short, before it gets to the player's room.
    ("on going to B", 'await tap("b")'),
    *((f"in Together at echo {number}", 'await tap("."); await hear("t")') for number in range(1, 6)),
    ("on stepping back to all echoes", 'for (let step = 0; step < 5; step++) await tap(",")'),
    ("in both rooms from B", 'await hear("b")'),
    ("as it crosses the floor", 'await hold("ArrowDown", 50); await hold("e", 18)'),
    ("in a click while it's held", 'await hear("c")'),
    ("as it goes back", 'await tap("Escape")'),
]

# This shows that the comparison can fail.
HELPED = ("after a hint", 'await hear("h")')


def first_difference(first, second):
    at = len(os.path.commonprefix([first, second]))
    return "".join(f"\n  {text[max(at - 100, 0):at + 100]}" for text in (first, second))


def main():
    steps = UNHELPED + [HELPED]
    script = "const take = await watch(), looks = []; "
    script += "".join(f"{step}; looks.push(take().join('')); " for _, step in steps)
    games = []
    with open_site() as open_tab:
        for room in TWINS:
            with open_tab(f"/?room={room}", WATCHER) as tab:
                games.append(tab.evaluate(script + "return looks"))

    for step, first, second in zip(steps, *games):
        if not first:
            sys.exit(f"failed: the page didn't change {step[0]}")
        if step in UNHELPED and first != second:
            sys.exit(f"failed: the rooms look different {step[0]}{first_difference(first, second)}")
        if step == HELPED and first == second:
            sys.exit(f"failed: the rooms look the same {step[0]}")


main()
