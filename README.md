# A Room From Its Echoes

A puzzle for the ears. You stand in a dark room and click your tongue from three spots. Beside it is a workbench, where you slide and turn loose panels until your room gives back the same echoes. Then the lights come on. There are eight rooms that each teach something, and 991 more that are grown from their numbers. The page makes all of its own sound.

It's written in Stet, whose pages are experimental. It has been tried only in Chromium.

    stet run --watch    # serves it at http://127.0.0.1:8080
    stet test           # checks the code and runs its tests
    stet test --scripts # also listens to and watches the built page, which needs Python 3 and Chromium
    stet prove          # proves its claims
    stet release        # writes the site to site/dist

## How to play

Wear headphones, and click a spot in the dark room. A later echo is a farther wall, and the ear that hears it says which side. Take a panel from the rack, drag it to slide it, and drag an end to turn it. **Both** plays the two rooms in turn, and **Repeat** keeps them going while you work, or just one of them if you click in it.

To listen closely, pick one echo with a card's **Earlier** and **Later**, and choose the panel that's to give it. Once you've compared the rooms from that spot, or had help, the pick says how many there are, as in "Echo 3 of 4". **Together** plays both rooms on one clock, with yours higher, so you can slide the panel until the two land as one. If the panel is silent, the bench says why.

The **echo strip** shows each echo as a tick, and **Hint** marks where one could have come from. Match a room without either, and it's marked as matched by ear. **How to play** has sounds to practice on, and the keys. Your benches are saved in the browser, and a room's address opens the same room for a friend.

## The rules

- A wall gives at most one echo to a spot. It gives one when the perpendicular from the spot lands on it, ends included, and no other wall touches that path short of it. Panels that overlap exactly where the path lands give one echo between them. Echoes don't bounce twice.
- An echo is a distance and a side, and nothing else. Sound is slowed 40 times, which makes 233 ms for each meter to the wall. You always face up the page, and ahead and behind sound the same.
- Two echoes can pair if they're within 30 cm and 10°. Each has at most one partner.
- A pair's miss is its difference in centimeters, plus 3 for each degree. Of the ways to make the most pairs, the strip and the hint both take one with the least miss in all. A tie always goes the same way for the same bench.
- A room matches if no echo of either room is left over, at any spot. Its shape doesn't matter, and nor do panels that nobody hears.
- A match is judged when a panel is set down, and never while it's passing through. The room then stays lit until you start it over.
- A press of an arrow, Q or E is one move, however long it's held, and works like a drag. The panel follows, and is set down, judged and saved when the last of those keys comes up. One Undo takes it all back.
- Escape, leaving the window or making another move calls a held key off, and the panel goes back. So does letting go of ⌘, since a Mac hides the keys that came up under it. A key that's still down then does nothing until it's pressed afresh.
- Leaving the window calls a drag off too, and so does finding that its button is already up. The panel goes back, with no click and nothing to undo.
- Tabbing onto a panel chooses it. Leaving the page and coming back never chooses another.
- The whole bench always fits on the screen. A finger that starts on a panel, or just beside it, moves the panel and not the page. One that starts on empty floor or on a spot scrolls the page.
- A move answers with a click in your room, unless Repeat is on, or with a chime if it lights the room. So do Undo and Redo, whenever they change the bench.
- With the strip off, a spot's pairs are counted only once you've heard both rooms from it as they stand.
- Without the strip or a hint, nothing drawn gives away a dark room's echoes, apart from those counts and the ring's reach. A pick's total only repeats what such a count has said. A click's ring and sweep stop 2.2 m past the farthest echo of either room, and that isn't help.
- A match is by ear if neither the dark room's ticks nor a hint has been on show since the room was last started over, in any tab. A room keeps its best mark.
- Starting over forgets the help, even after the room was seen lit. The page can't know what a player remembers.
- In a tab that has missed another's saves, a move changes only its own panel, and Undo and Redo leave the newer bench alone.
- A room's number always gives the same spots and walls, since links and saved benches rely on that.

**Listening closely.**

- An echo that's heard alone or in Together is one that the whole click gives, with the same delay and side. A room still matches only on all of its echoes, from all three spots.
- Each spot has a pick: All echoes, or a number, where Echo 1 is the dark room's nearest. Every echo of the dark room can be picked. Picks aren't saved. Leaving the room or starting over returns them all to All echoes, and a hint returns its own spot's.
- A pick reads "Echo 3 of 4", and Later stops at the last. The total is the number of echoes that the dark room gives from that spot, whatever is on the bench. A total that's shown is the true one, and the number beside it is never larger.
- The total is held back until that spot's count has been listened for, the dark room's ticks or a hint have been on show at any spot, or the room is lit. A strip that's on but has shown no ticks doesn't bring it. Until then, a pick reads "Echo 3", and runs up to the room's number of panels.
- A total that was listened for stays when a move takes the count away, until you leave the room, reload or start over. If a pick is past the last echo when its total appears, it becomes the last, without a click.
- A step, or a press on a dark room's tick, moves you to that spot and clicks in the dark room. If Repeat is on, it starts again from there with the same rooms instead. Comma and period step the spot where you stand, and do nothing past either end: they make no click, and don't interrupt Repeat.
- While an echo is picked, the dark room gives that one alone, if it has so many. Your room gives only the chosen panel's, and only its path flashes. Other panels still block it, and panels that share an echo each give it. The ring, the sweep and the beat are those of a whole click.
- Such a click doesn't count as hearing a room, so it earns no count and shows none of the dark room's ticks. A count that was earned before stays for as long as it would have, and otherwise the card says to listen to all echoes. The first screen's advice to click a spot does go.
- Together is one click, and then both rooms' echoes, with yours an octave higher. If they would overload, the whole sound is turned down. With All echoes, it counts as hearing both rooms.
- Repeat keeps to Together as it keeps to one room: until you click another way, or take a hint, after which it plays both in turn.
- If the chosen panel stands on the floor and gives no echo where you stand, the bench gives the first reason that applies: a panel runs through the spot, the chosen one doesn't face it, or a panel is in the way. It names the lowest-numbered panel that would do. A blocked path is drawn up to the nearest panel in its way, which may be another.
- Your ticks carry their panels' numbers, the lowest if an echo is shared. The picked tick stands out, and so does the chosen panel's on every strip, pick or no pick.
- A number is inside the strip, and clear of your ticks and the other numbers. It's beside its own bead and well away from the rest, or else a line joins it to its bead.
- Picks, Together and the reasons aren't help.

## Limits

- Echoes can't always tell which panel is misplaced. A stray is just the echo that's left over by the closest pairing, so the strip or a hint can still point to a panel that stands on its wall.
- Stacked panels of different lengths may, in rare places, give two echoes or none, since their ends are rounded to whole centimeters. Exact ends could change the grown rooms, and keeping each room's link matters more.
- Where several ticks are heaped together, a number's line may pass over another bead or number on its way.
- A bench that was edited by hand isn't judged until its next move. If it matches, it stays dark until then, and Hint does nothing.
- If another tab starts the room over, the totals that help or a match brought are held back again. A pick that was past the last echo, and hasn't been stepped since, then goes back to its old number.
- A crash, or two tabs saving at one instant, can lose the latest moves.

## What's proved

These rules hold for every input to the functions in site/src/rules. The proofs stop there. That the page gives those functions the right room, spot, panels and pick, and turns their answers into the right sounds, words and pictures, is only tested.

**Echoes.** The claims speak of exact places on the floor (places.stet), and share no arithmetic with the code.

- A wall echoes only if some part of it faces the spot squarely, and no wall touches the path before it gets there.
- Every such path is heard, and only once, even where walls overlap exactly. No wall gives a spot two echoes.
- So which walls echo is proved. Each echo's distance and side are only tested, and so is finding a panel's two ends from its middle and angle.

**Comparing.**

- Echoes pair one to one, within 30 cm and 10°, and as many pair as can.
- No other way of making that many pairs has less miss in all. Where two of your echoes could pair with the same one, the closer is never the stray while the other has it. The claims share the code that works out a miss and adds them up, which is only tested.
- The counts of pairs and strays agree with both rooms' ticks. A paired tick has one like it in the other room, and two unpaired ticks from different rooms never sound alike.
- Every bench that isn't a match has a hint, which names an echo that has no partner. Which of those it names is only tested.
- A room is accepted just when all the echoes can be paired at all three spots. An exact copy is always accepted.
- A panel is always wholly on the floor, and may stand wherever a hidden wall can. That dragging and the keys can get it there is only tested.

**Listening closely.**

- Whatever is picked or chosen, each echo that a click gives is one of the whole click's, with the same distance and side. With All echoes, it gives them all.
- With an echo picked, the dark room gives just that one, counted from the nearest, or none past its last. Your room gives the chosen panel's echo if its path is clear, even if panels share it, and otherwise none.
- A total is the number of the dark room's echoes at that spot, and the pick beside it is never larger. Each echo's number is allowed as a pick, and is never changed to another. That Earlier, Later and the keys reach every echo, and stop at the last pick, is only tested.
- A panel has a reason to be silent just when no click can get to it and straight back. The reason is true, is the first that applies, and blames the lowest-numbered panel that would do. Where a blocked path ends is only tested, as is which panel's number a tick carries.
- The places that are chosen for a strip's numbers are on the strip, and apart from your beads and each other. Each is nearer its own bead than any other, or is marked for a line. Measuring those gaps is only tested, and so are that a free place is always found and that a digit fits in it.

**Progress and help.** Help is *noted* when the page records that the dark room's ticks or a hint have been on show. That it does so at the right time is only tested.

- A change to the bench lights a dark room just when the panels are accepted. That this waits until a panel is set down is only tested. Starting over isn't judged, so a test shows that an empty floor matches no room.
- A move changes its own panel and no other. Undo and Redo do nothing unless the saved bench is the one that they expect.
- A new match is by ear if no help has been noted, and never if some has.
- Only starting over darkens a room or forgets the help. Nothing that you do in a room lowers a mark, or changes another room's progress.
- The dark room's ticks, and which ticks pair, are held back until help has been noted or the room is lit. A hint is held back until help has been noted.
- A pick's total is given just when help has been noted, the room is lit or the spot has had a count. Remembering which spots have had one is only tested.

**Which code may call what.** The compiler checks the claims in app.stet across the whole page, including code that's added later.

- Only two functions write to the browser's storage: one for progress, and one for the strip's switch. That every move is saved by the proved steps above, and that the bench on the screen is the saved one, is only tested.
- Only the code that holds ticks, hints and totals back, and the Hint button's own, may ask the rules for them.
- Only the judging, the hint, a spot's count and the headline may ask how many echoes pair, or whether the rooms match. That the count and the headline wait until they may say is only tested.
- Only the parts that app.stet lists may ask for a room's echoes, such as the click, the strip and a lit room.
- These catch slips, but don't prove that a dark room stays secret. Any view can read the hidden walls and work out their echoes another way, and no claim says what a view draws. That nothing is given away is only tested.

## What's checked as it runs

- A saved panel that can't be read, or is off the floor, goes back in the rack, and the rest is kept. The page starts afresh only if it can find no list of attempts.
- A saved attempt with the wrong panels for its room is set aside, apart from its mark, and a move that would make one is refused.
- The rest of a saved attempt is trusted.

## What's only tested

- Each echo's distance and side, against worked answers and a separate search for the wall's nearest place. Which paths are clear is also tested, against a ray tracer.
- That all 999 rooms are fair: every wall can be heard, and each spot's echoes are at least 40 cm apart. A fingerprint pins every room's name, spots and panels.
- The sound. Tests find the clicks in the samples, and check their timing, balance and pitch, and that Together is the undistorted sum of its parts. test/sound.py plays the built page in Chromium, with Web Audio's output going to a recording, and checks what each ear gets. No test reaches a real sound device, and nobody has yet judged the sound by ear.
- That the help does get noted, so that ticks and hints appear, and that the strip's live counts never show without it. Random games in two tabs check the lighting and the marks against what was on the screens.
- That a held key is one move, and that a panel passing through a match lights nothing. Random keys are held, overlapped and called off against a model. Random moves check that each change to the bench is answered once.
- That without the strip, a count shows just when it's been listened for. Random games, some with picks and Together, check each count against what was played, each sound against the pick and the bench, and each total against the counts that have shown.
- That nothing else on the page gives a dark room away. test/twins.py plays two rooms that differ only in their hidden walls, by the keys, with every pick at a spot that has had no count, and compares their whole markup after every change.
- That a panel never follows a mouse whose button is up, and that coming back to the page keeps the chosen panel. test/leaving.py changes tabs and loses releases in Chromium, through DevTools and not from a real desktop.
- All else that the page draws and does: the ticks and their numbers, counts, picks and their totals, paths, reasons, hints and overlay, which panel a press takes, dragging by mouse and finger, fitting and scrolling on phones, interrupted drags, the keys, Repeat, undo, saving, salvaging what's damaged, and two tabs at once.

The hidden walls aren't drawn until a match, but they're in the page's code for anyone who looks.

## The code

site/src/rules has no vars or views. Read it in the order places, geometry, echoes, pairing, room, attempt, progress, aids, closely, silence and labels. The longer proofs are in its folder proofs. Above the rules, game, hands and listening hold the page's state, speaker is the one file that touches Web Audio, and most of the rest are views, each beside its styles and tests. Changing how rooms are grown changes the room behind each link, so a test pins them all.

The page uses Stet's look, icons, dialog, tooltips, shortcuts and extra/undo. It leaves these parts:

- extra/zoomable and extra/gestures move a whole picture. Here single panels move, and both floors have to stay at one scale.
- extra/panes would let the floors differ in size, for the same reason.
- Tabs would hide two of the spots, and a move has to be watched from all three.
- Toasts go away by themselves, and the result should stay beside the lit room.
