# Reviews

## 2027-01-09, at a14e146

One small bug, and no wrong echo, count or match.

**What was tried.** The built page was played in Chromium with real key, mouse and touch input, from 320 to 1280 pixels wide. Nobody listened: sounds were read from their samples.

- 457 random benches, near a match, anywhere or crowding a spot, against a separate model in exact fractions. The ticks, counts, picks, totals, echo times, reasons and blocked paths all agreed. So did the lighting, but for 14 benches that already matched when they were written into storage (see 7 below).
- Drags off the floor and back, keys during a drag or a dialog, keys after a button is disabled, Repeat with Together and picks, and a double click on Next room.
- Two tabs, storage that's full, blocked, damaged or cut short, odd addresses, and all 999 rooms, each of which opened in under 0.3 s.

### Bugs

**1. Coming back to the tab changes which panel is chosen, so the next key acts on the wrong one.**

- Input: in a fresh browser, open room 2 and press 1. Press Tab until panel 1 on the floor has the focus, and then press 2, which chooses panel 2. Go to another browser tab, come back, and press Backspace.
- Right answer: panel 2 is put away. It's the last that the player chose, and they've chosen nothing since.
- What it did: panel 1 became the chosen one on return, and was put away, while panel 2 stayed. An arrow likewise slides panel 1. The same happens if panel 2 was chosen by dragging it. Undo takes the move back.

### For the owner to decide

Each of these was seen, and could fairly have been meant.

1. **A tab that nobody is looking at can cost a match by ear.** In room 1, press S and D. In a second tab, open room 2 and switch the strip on, and a moment later off. Back in the first, press 1, E 18 times and Right 23 times. It says "A match!", and not "by ear alone", though room 1's ticks were drawn only while its tab was hidden. Likewise, if an old tab still has room 1's ticks, starting over in a new one and then switching the strip off doesn't forget the help. README.md does say "in any tab", but How to play doesn't.
2. **The ticket's empty picks are still there until a count or help,** which is README.md's open question. In a fresh room 8 with the strip on, press C's Later six times. It reads "Echo 6", and plays just the click, where C has four echoes. If another tab takes a hint, it becomes "Echo 4 of 4", and if that tab starts over, "Echo 6" again.
3. **A random room's bench is hard to get back.** Press the dice, stand a panel, and press Room 2. The random room's button goes, and the browser's Back has no entry for it. The bench is still saved, but the page no longer shows its number anywhere.
4. **A move in another tab empties Undo, even in a different room.** In room 8, press 1, Down, E and Backspace. In a second tab, open room 2 and press 1. Room 8's Undo is now disabled, so the panel can't be brought back to where it stood.
5. **Two stacked panels can give two echoes,** as Limits says. In room 6, stand panels 3 and 4 at 1.4 m across and 2.9 m down, turned 75°. They look like one wall, but A has two ticks at 2.7 m, 75° to the left, and counts "2 strays".
6. **"By ear" and "heard" are easily earned.** Match room 1 after a hint, start over and put the panel back, and it's by ear, as the rules say. With the strip off in room 8, D and at once Y gives "0 of 5 echoes paired" before any echo has sounded.
7. **Saved progress that was changed from outside,** as README.md warns. If its last three characters are cut off, every mark and bench is gone with no message, though the old text stays in storage as `progress.unread`. A matching bench that's written in stays dark, and Hint does nothing.
