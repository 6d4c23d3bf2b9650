# Reviews

## 2027-01-09, at a14e146

One small bug, and no wrong echo, count or match.

**What was tried.** The built page was played in Chromium with real key, mouse and touch input, from 320 to 1280 pixels wide. Nobody listened: sounds were read from their samples.

- 457 random benches, near a match, anywhere or crowding a spot, against a separate model in exact fractions. The ticks, counts, picks, totals, echo times, reasons and blocked paths all agreed. So did the lighting, but for 14 benches that already matched when they were written into storage (see 7 below).
- Drags off the floor and back, keys during a drag or a dialog, keys after a button is disabled, Repeat with Together and picks, and a double click on Next room.
- Two tabs, storage that's full, blocked, damaged or cut short, odd addresses, and all 999 rooms, each of which opened in under 0.3 s.

### Bugs

**1. Coming back to the tab changes which panel is chosen, so the next key acts on the wrong one.**

- Input: in a fresh browser, open room 2 and press 1. Press Tab until panel 1 on the floor has the focus, and then press 2, which chooses panel 2. Go to another browser tab, come back, and press Backspace.
- Right answer: panel 2 is put away. It's the last that the player chose, and they've chosen nothing since.
- What it did: panel 1 became the chosen one on return, and was put away, while panel 2 stayed. An arrow likewise slides panel 1. The same happens if panel 2 was chosen by dragging it. Undo takes the move back.

### For the owner to decide

Each of these was seen, and could fairly have been meant.

1. **A tab that nobody is looking at can cost a match by ear.** In room 1, press S and D. In a second tab, open room 2 and switch the strip on, and a moment later off. Back in the first, press 1, E 18 times and Right 23 times. It says "A match!", and not "by ear alone", though room 1's ticks were drawn only while its tab was hidden. Likewise, if an old tab still has room 1's ticks, starting over in a new one and then switching the strip off doesn't forget the help. README.md does say "in any tab", but How to play doesn't.
2. **The ticket's empty picks are still there until a count or help,** which is README.md's open question. In a fresh room 8 with the strip on, press C's Later six times. It reads "Echo 6", and plays just the click, where C has four echoes. If another tab takes a hint, it becomes "Echo 4 of 4", and if that tab starts over, "Echo 6" again.
3. **A random room's bench is hard to get back.** Press the dice, stand a panel, and press Room 2. The random room's button goes, and the browser's Back has no entry for it. The bench is still saved, but the page no longer shows its number anywhere.
4. **A move in another tab empties Undo, even in a different room.** In room 8, press 1, Down, E and Backspace. In a second tab, open room 2 and press 1. Room 8's Undo is now disabled, so the panel can't be brought back to where it stood.
5. **Two stacked panels can give two echoes,** as Limits says. In room 6, stand panels 3 and 4 at 1.4 m across and 2.9 m down, turned 75°. They look like one wall, but A has two ticks at 2.7 m, 75° to the left, and counts "2 strays".
6. **"By ear" and "heard" are easily earned.** Match room 1 after a hint, start over and put the panel back, and it's by ear, as the rules say. With the strip off in room 8, D and at once Y gives "0 of 5 echoes paired" before any echo has sounded.
7. **Saved progress that was changed from outside,** as README.md warns. If its last three characters are cut off, every mark and bench is gone with no message, though the old text stays in storage as `progress.unread`. A matching bench that's written in stays dark, and Hint does nothing.

## 2027-01-09, again, at 00dd794

Three bugs, all in how the page is handled or drawn, and no wrong echo, count or match. The code is as it was for the review above, whose findings still stand.

**What was tried.** This looked where that review didn't. The built page was played in headless Chromium, with emulated phones and keyboard layouts. Nobody listened.

- Phones held sideways, scrolling by finger, large text, high contrast, reduced motion, and French, German and Russian keys.
- Back to a page that the browser had kept or dropped, a slow script, and a drag whose release goes to another tab.
- Which echo a hint blames, and where the ticks' numbers are drawn.
- All 999 rooms as the browser grows them. They have the fingerprints that the tests pin, and their ticks agree with a separate model. The first eight rooms' notes are true.
- Three minutes of Together on Repeat, with the processor slowed six times. It kept going, and its memory didn't grow.

### Bugs

**1. On a small phone held sideways, the bench fills the screen and the page won't scroll.**

- Input: on a touch screen of 740 by 360, open room 1, and flick up so that the page comes to rest with the bench's top just off the screen. One quick flick did it. Then swipe up or down on the empty floor.
- Right answer: the player can get on to the rack, or back to the dark room. The bench is empty, and no other part of the game is on the screen.
- What it did: nothing moved, in either direction. The bench is 508 pixels tall, and only the unmarked 12 pixels at each side of the screen still scroll. Slow swipes that start outside those margins never get as far as the rack. It's the same at 667 by 375, but not at 844 by 390, where the floors are side by side.

**2. If the page misses the end of a drag, the panel follows the mouse with no button down, and isn't saved or judged.**

- Input: in room 1, press 1, E 18 times, and Dark room at each spot. Begin to drag the panel. Go to another tab with the button still down, let go there, and come back. Move the mouse slowly over the panel and on to the right, until the panel is 7.6 m across.
- Right answer: the drag is over, whether it's set down or called off, as a held key is on leaving the window. A mouse with no button down moves nothing.
- What it did: the panel followed the mouse. All three cards said "Sounds the same", but the room stayed dark, and a reload put the panel back at 5.0 m. Pressing a card's button doesn't end the drag, though Escape does. The change of tab and the release were sent through DevTools, and not from a real desktop.

**3. Two ticks on the strip can show each other's panel numbers.**

- Input: in room 2, stand panel 1 at 4.1 m across and 1.4 m down, turned 160°. Stand panel 2 at 1.5 m across and 4.5 m down, turned 60°. Look at A's strip.
- Right answer: the tick at 60° to the left is numbered 2, and the one at 20° is numbered 1. README.md says "Your ticks carry their panels' numbers".
- What it did: "1" is drawn right beside the bead at 60°, and "2" beside the bead at 20°, so a player would move the wrong panel. With panel 2 at 1.7 m across, each number is on the other's bead, and neither can be read.

### For the owner to decide

Each of these was seen, and could fairly have been meant.

1. **A hint can tell you to move a panel that's exactly right.** In room 24, stand panels 2, 3 and 4 on their hidden walls: (6.2 m, 1.6 m, 10°), (7.5 m, 4.9 m, 125°) and (3.2 m, 5.2 m, 45°). Stand panel 1 at (1.6 m, 1.7 m, 125°), which is 76 cm along from its wall. Hint says "From C you have an echo too many, at 3.8 m, 45° to the left. Move that panel, or block it." That's panel 4, whose bead is amber in the very middle of its box, while panel 1's is green at the corner. Putting panel 4 away spoils A and B, and sliding panel 1 back lights the room. The rules let either echo be the stray, and README.md says that which one a hint names isn't proved.
2. **On a phone, the cards don't follow the spot.** At 390 pixels wide, tap C in room 8's dark room. Its ticks and count appear off the screen, and the card in view is still A's, which says "Not heard yet".
3. **A swipe up from the rack moves a panel that's already standing.** On a phone, in room 2, tap panel 1. Then swipe up from its empty slot, as if to scroll. The panel jumps to where the finger lifts, and is saved there. Undo takes it back.
4. **What Repeat plays depends on when it's switched on.** In room 1, press 1, T, and R half a second later, and Together repeats. Press R two seconds later instead, and the rooms play in turn. Holding R or S also flips its switch at every repeat of the key.
5. **With a Russian layout, the letter keys do nothing,** so no key turns a panel. Ctrl+Z still works.
6. **In a light high-contrast theme, the chosen panel's tick number is white on white,** and the other ticks are pale. No card is marked as the spot where you stand.
