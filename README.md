# A Room From Its Echoes

This is a puzzle for the ears, which runs in a web page. You stand in a dark room and click your tongue from three spots. Beside it is a workbench, where you slide and turn loose panels until your room gives back the same echoes. Then the lights come on. The first eight rooms each teach something, and 991 more are grown from their numbers.

## How to start it

Run this in the project's folder, and then open http://127.0.0.1:8080.

    stet run --watch

The game is written in Stet, whose pages are experimental, and it has been tried only in Chromium.

## How to play

1. Put on headphones, and click a spot in the dark room. A later echo is a farther wall, and the ear that hears it says which side.
2. Take a panel from the rack. Drag it to slide it, or drag an end to turn it. From the keyboard, a panel's number takes it out, the arrows slide it, and Q and E turn it.
3. Compare the rooms on each spot's card, which counts the echoes that pair up. **Both** plays the rooms in turn, and **Repeat** keeps them going while you work.
4. Move the panels until all three spots sound the same in both rooms.

**Try a first match.** In a browser that hasn't played before, open room 1, press 1, tap E 18 times, and tap Right 23 times. The panel now stands upright, 7.3 m across and 2.5 m down, and the headline says "A match, by ear alone!"

In a busier room, pick one echo with **Earlier** and **Later**, and choose the panel that's to give it. **Together** plays both rooms at once, so you can slide the panel until the two echoes land as one.

If you're stuck, the **echo strip** shows each echo as a tick, and **Hint** marks where one could have come from. Both count as *help*, and a match without help is *by ear*. The **How to play** button has sounds to practice on, and all the keys. Your benches are saved in the browser, and a room's address opens the same room for a friend.

## What's proved

These hold for every input to the functions in site/src/rules.

- **Echoes.** A wall echoes just when it faces the spot and the path to it is clear. No path or wall is heard twice, even where walls overlap.
- **Pairs.** Echoes pair one to one, with the most pairs and then the least miss. Of two that could pair with one, the closer is never the stray while the other has it.
- **Ticks.** The counts agree with the ticks. The other room has one like each paired tick, and no unpaired one like an unpaired tick.
- **Matches.** A room is accepted just when all its echoes can pair at all three spots, so an exact copy always is. Any other bench has a hint, which names an echo that has no partner.
- **Panels.** A panel is always wholly on the floor, and may stand wherever a hidden wall can.
- **Picks.** Any echo may be picked. A pick gives just that echo, and the chosen panel's if it has one, as they are in the whole click. All echoes gives them all.
- **Totals.** A total is true, and the pick beside it is never larger. It's given just when help has been noted, the room is lit or the spot has had a count.
- **Silent panels.** A panel has a reason just when it can't echo. It's the first that's true, and blames the lowest-numbered panel that would do.
- **Tick numbers.** A number's place is on the strip, and apart from your beads and the other numbers. It's nearest its own bead, or is marked for a line.
- **Moves.** A move changes only its own panel, and lights a dark room just when the bench is accepted. Undo and Redo do nothing unless the saved bench is the one that they expect.
- **Help.** Until help has been noted, no hint is given, and nor are the dark room's ticks or which ticks pair, unless it's lit. A new match is by ear just when none has been noted.
- **Progress.** Only starting over darkens a room or forgets the help. Playing never lowers a mark, or changes another room's progress.

The compiler also checks the claims in app.stet across the whole page. Only two functions may write to storage, and only the listed parts may ask for a room's echoes, ticks, hints, totals, counts or match. That catches slips, but doesn't prove that a dark room stays secret, since any view can read the hidden walls.

## What's only tested

- **The page.** Tests check that it gives the rules the right inputs, and turns their answers into the right sounds, words and pictures. They cover dragging, the keys, Repeat, phones, saving and two tabs.
- **When things happen.** Random games check that a move is judged only when it's set down, that help is noted when it's on show, and that counts, totals and the headline wait until they may say.
- **Measuring.** The proofs rely on the code that finds a panel's ends, an echo's distance and side, a miss and the sum of misses, and the gaps on the strip.
- **Smaller choices.** These are which echo a hint names, where a blocked path ends, which number a tick carries, that a number always finds a place and fits it, and that the controls reach every place and pick.
- **The rooms.** All 999 are fair: every wall can be heard, each spot's echoes are at least 40 cm apart, and an empty floor is no match. A fingerprint pins them all.
- **The sound.** Tests check the timing, balance and pitch of the samples, and test/sound.py records what each ear gets in Chromium. No test reaches a real sound device, and nobody has yet judged it by ear.
- **Secrecy.** test/twins.py plays two rooms that differ only in their hidden walls, and compares their whole markup after every change.
- **Leaving the window.** test/leaving.py changes tabs and loses mouse releases through Chromium's DevTools, and not from a real desktop.

## The rules

### Echoes

- A wall gives a spot one echo if the perpendicular from the spot lands on it, ends included, and no other wall touches that path short of it. Panels that overlap exactly where the path lands give one echo between them. Echoes don't bounce twice.
- An echo is only a distance and a side. Sound is slowed 40 times, which makes 233 ms for each meter to the wall. You always face up the page, and ahead and behind sound the same.
- If the chosen panel stands on the floor and gives no echo where you stand, the bench gives the first reason that applies: a panel runs through the spot, the chosen one doesn't face it, or a panel is in the way. It names the lowest-numbered panel that would do. A blocked path is drawn up to the nearest panel in its way, which may be another.

### Matching

- Two echoes can pair if they're within 30 cm and 10°, and each has at most one partner. One of yours that's left over is a *stray*.
- A pair's *miss* is its difference in centimeters, plus 3 for each degree. Of the ways to make the most pairs, the strip and the hint both take one with the least miss in all. A tie always goes the same way for the same bench.
- A room matches if no echo of either room is left over at any spot, whatever is picked. Its shape doesn't matter, and nor do panels that nobody hears.
- A match is judged when a panel is set down, and never while it's passing through. The room then stays lit until you start it over.

### Moving panels

- A drag is one move, and so is a press of an arrow, Q or E, however long it's held. The panel follows, and is set down, judged and saved when the button or the last of those keys comes up. One Undo takes it all back.
- Escape, leaving the window or making another move calls a move off. So does finding that a drag's button is already up, or letting go of ⌘ with a key held, since a Mac hides the keys that came up under it. The panel goes back, with no click and nothing to undo, and a key that's still down does nothing until it's pressed afresh.
- A move answers with a click in your room, unless Repeat is on, or with a chime if it lights the room. So do Undo and Redo, whenever they change the bench.
- Tabbing onto a panel chooses it. Leaving the page and coming back never chooses another.
- The whole bench always fits on the screen. A finger that starts on a panel, or just beside it, moves the panel and not the page. One that starts on empty floor or on a spot scrolls the page.

### Picks, Together and Repeat

- Each spot has a pick: All echoes, or a number, where Echo 1 is the dark room's nearest. Every echo of the dark room can be picked. Picks aren't saved. Leaving the room or starting over returns them all to All echoes, and a hint returns its own spot's.
- A step, or a press on a dark room's tick, moves you to that spot and clicks in the dark room. If Repeat is on, it starts again from there with the same rooms instead. Comma and period step the spot where you stand. Past either end they make no click, and don't interrupt Repeat.
- While an echo is picked, the dark room gives that one alone, if it has so many. Your room gives only the chosen panel's, and only its path flashes. Other panels still block it, and panels that share an echo each give it. The ring, the sweep and the beat are those of a whole click.
- Together is one click, and then both rooms' echoes, with yours an octave higher. If they would overload, the whole sound is turned down.
- An echo that's heard alone or in Together is one that the whole click gives, with the same delay and side.
- Repeat plays both rooms in turn, unless you click in just one or press Together. It keeps to that until you click another way, or take a hint, after which it plays both in turn again.

### Counts and totals

- With the strip off, a spot's pairs are counted only once you've heard both rooms from it as they stand. Together counts as hearing both.
- A click for one picked echo doesn't count as hearing a room, so it earns no count and shows none of the dark room's ticks. An earlier count stays for as long as it would have, and otherwise the card says to listen to all echoes. The first screen's advice to click a spot does go.
- A pick reads "Echo 3 of 4", and Later stops at the last. The total is the number of echoes that the dark room gives from that spot, whatever is on the bench, and the number beside it is never larger.
- The total is held back until that spot's count has been listened for, you've had help at any spot, or the room is lit. Until then, a pick reads "Echo 3", and runs up to the room's number of panels. One that's past the last echo becomes the last when its total appears, without a click. A total that was listened for outlasts its count, until you leave the room, reload or start over.

### The strip and help

- Your ticks carry their panels' numbers, the lowest if an echo is shared. The picked tick stands out, and so does the chosen panel's on every strip, pick or no pick.
- A number is inside the strip, and clear of your ticks and the other numbers. It's beside its own bead and well away from the rest, or else a line joins it to its bead.
- You've had help if the dark room's ticks or a hint have been on show, in any tab, since the room was last started over. A strip that's on but has shown none of those ticks isn't help, and nor are picks, Together and the reasons.
- A match is by ear if you've had no help, and a room keeps its best mark. Starting over forgets the help even after the room was seen lit, since the page can't know what you remember.
- Without help, nothing drawn gives away a dark room's echoes, apart from the counts, the totals that repeat them, and the ring's reach. A click's ring and sweep stop 2.2 m past the farthest echo of either room, and that isn't help.

### Saving

- A room's number always gives the same spots and walls, since links and saved benches rely on that.
- In a tab that has missed another's saves, a move changes only its own panel, and Undo and Redo leave the newer bench alone.
- A save is checked as it's read. A panel that can't be read, or is off the floor, goes back in the rack. An attempt with the wrong panels for its room is set aside, apart from its mark, and a move that would make one is refused. The rest is kept and trusted.

## Limits

**Echoes and help**

- Echoes can't always tell which panel is misplaced, so the strip or a hint can point to a panel that stands on its wall.
- Stacked panels of different lengths may, in rare places, give two echoes or none, since their ends are rounded to whole centimeters. Exact ends could change the room behind a link.
- A room counts as heard when its click begins, so a count can appear before any echo has sounded.
- Repeat keeps to your last click only if that's still sounding when you switch it on.
- The hidden walls aren't drawn until a match, but they're in the page's code for anyone who looks.

**Keys and screens**

- With a Russian keyboard layout, the letter keys do nothing, so no key turns a panel. Ctrl+Z still works.
- Holding R or S flips its switch at every repeat of the key.
- On a phone, the cards don't scroll to the spot where you stand.
- A swipe from the rack onto the floor brings that panel along, even if it's already standing. Undo takes it back.
- In a light high-contrast theme, the ticks are pale, and no card is marked as the spot where you stand.
- Where several ticks are heaped together, a number's line may pass over another bead or number.

**Saves and tabs**

- Once you leave a random room, only its address brings its saved bench back, and Back doesn't.
- Switching the strip on in one tab can show ticks in a hidden one, which costs a match by ear.
- A move in another tab empties Undo, even if it's in a different room.
- If another tab starts the room over, the totals that help or a match brought are held back again. A pick that was past the last echo, and hasn't been stepped since, then goes back to its old number.
- A crash, or two tabs saving at one instant, can lose the latest moves.
- If no list of attempts can be read from a save, as when it's cut short, the page starts afresh with no message. The old text stays in storage as `progress.unread`.
- A bench that was edited by hand isn't judged until its next move. If it matches, it stays dark until then, and Hint does nothing.

## The code

    stet test           # checks the code and runs its tests
    stet test --scripts # also runs the scripts in test/, which need Python 3 and Chromium
    stet prove          # proves the claims
    stet release        # writes the site to site/dist

**The rules** are in site/src/rules, and have no vars or views. Read them in this order.

| Files | What they hold |
|-|-|
| places, geometry, echoes | What a clear path is, how one is found, and what comes back along it |
| panel, layout | Where one panel may stand, and a whole bench of them |
| pairing, room, hint | Comparing two rooms, accepting a match, and choosing a hint |
| tour, catalog, fairness | The first eight rooms, the grown ones, and what makes a room fit to play |
| attempt, progress | What's saved, and the steps that change it |
| closely, silence | What a pick gives, and why a panel is silent |
| memory, aids | What's been heard, and which ticks, hints and totals may be shown |
| grip, hold | How a panel follows a pointer, and a move that's under way |
| labels, synth | Where the ticks' numbers go, and the samples of every sound |

The rule that a pairing must meet is in specs/, and the longer proofs are in proofs/. Never merge a spec, a claim or a test's model with the code that it checks, or one slip could change both.

**The page** is in site/src, where app has its frame and the claims on which code may call what.

| Files | What they hold |
|-|-|
| game | The open room, its saved attempt, and Undo |
| hands, focus, keys | The chosen panel and its moves, choosing by Tab, and the keyboard |
| listening, speaker | Clicks and Repeat, and the only code that touches Web Audio |
| heard, picks, strip_switch, comparisons | What's been heard, each spot's pick, the strip's switch, and how the rooms compare |
| dark_room, lit_room, bench, floor, spots | The two floors, and what they have in common |
| stations, strip | Each spot's card, and its ticks |
| hints, reasons, words | A hint, a silent panel's reason, and the words for lengths and echoes |
| headline, room_picker, help | The room's name and result, going between rooms, and How to play |

**Tests and styles** lie beside their files. The page tests that span several files are named for their subject: numbers, phones, saving, strays, together and totals. They share their steps in player.tests, and write and read saves through saves.tests. The scripts in test/ open the built page through chromium.py.

The page uses Stet's look, icons, dialog, tooltips, shortcuts and extra/undo. It leaves these parts:

- extra/zoomable and extra/gestures move a whole picture. Here single panels move, and both floors have to stay at one scale.
- extra/panes would let the floors differ in size.
- Tabs would hide two of the spots, and a move has to be watched from all three.
- Toasts go away by themselves, and the result should stay beside the lit room.
