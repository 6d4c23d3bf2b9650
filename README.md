# A Room From Its Echoes

A puzzle for the ears. You stand in a dark room and click your tongue from three spots. Beside it is a workbench, where you slide and turn loose panels until your room gives back the same echoes. Then the lights come on. There are eight rooms that each teach something, and 991 more that are grown from their numbers. The page makes all of its own sound.

It's written in Stet, whose pages are experimental. It has been tried only in Chromium.

    stet run --watch    # serves it at http://127.0.0.1:8080
    stet test           # checks the code and runs its tests
    stet prove          # proves its claims
    stet release        # writes the site to site/dist

## How to play

Wear headphones, and click a spot in the dark room. A later echo is a farther wall, and the ear that hears it says which side. Take a panel from the rack, drag it to slide it, and drag an end to turn it. **Both** plays the two rooms in turn, and **Repeat** keeps them going while you work.

The **echo strip** shows each echo as a tick, and **Hint** marks where one could have come from. Match a room without either, and it's marked as matched by ear. **How to play** has sounds to practice on, and the keys. Your benches are saved in the browser, and a room's address opens the same room for a friend.

## The rules

- A wall gives at most one echo to a spot. It gives one when the perpendicular from the spot lands on it, ends included, and no other wall touches that path short of it. Panels that overlap where the path lands give one echo between them. Echoes don't bounce twice.
- An echo is a distance and a side, and nothing else. Sound is slowed 40 times, which makes 233 ms for each meter to the wall. You always face up the page, and ahead and behind sound the same.
- Two echoes can pair if they're within 30 cm and 10°. Each has at most one partner.
- A room matches if no echo of either room is left over, at any spot. Its shape doesn't matter, and nor do panels that nobody hears.
- A match is judged when a panel is set down, and not during a drag. The room then stays lit until you start it over.
- With the strip off, a spot's pairs are counted only once you've heard both rooms from it as they stand.

## What's proved

These hold for every input to the functions in site/src/rules.

- No wall gives a spot two echoes. A wall that echoes faces the spot and isn't blocked. Every such wall is heard, or shares its path with one that is.
- Measured along and across a path, a wall blocks it just when one of the wall's points is on it. Taking those measurements, and deciding that a wall faces a spot or shares a path, are only tested.
- A pairing is one to one, its pairs are within 30 cm and 10°, and no other pairing has more pairs.
- A room is accepted just when all the echoes can be paired at all three spots. An exact copy is always accepted.
- A panel is always wholly on the floor, and can be put wherever a hidden wall can stand.
- Arranging the panels lights a dark room just when they're accepted. It earns a match by ear just when no help has been noted. Noting the help is only tested.

## What's only tested

- Which paths are clear, against a separate ray tracer, and each echo's distance and side, against worked answers.
- That all 999 rooms are fair: every wall can be heard, and each spot's echoes are at least 40 cm apart.
- The sound. Tests find the clicks in the samples that the page plays, and check their timing and balance. That Web Audio gets the left and right the correct way round was checked by hand. Nobody has yet judged the sound by ear.
- All that the page draws and does: the ticks, counts, paths, hints and overlay, dragging by mouse and finger, interrupted drags, the keys, undo, saving, and two tabs at once.

The hidden walls aren't drawn until a match, but they're in the page's code for anyone who looks. If two tabs save within a few milliseconds, one move may be lost.

## The code

site/src/rules has no vars or views. Read it in the order geometry, echoes, pairing, room and attempt. Above it, game, hands and listening hold the page's state, speaker is the one file that touches Web Audio, and most of the rest are views, each beside its styles and tests. Changing how rooms are grown changes the room behind each link, so a test pins one.

The page uses Stet's look, icons, dialog, tooltips, shortcuts and extra/undo. It leaves these parts:

- extra/zoomable and extra/gestures move a whole picture. Here single panels move, and both floors have to stay at one scale.
- extra/panes would let the floors differ in size, for the same reason.
- Tabs would hide two of the spots, and a move has to be watched from all three.
- Toasts go away by themselves, and the result should stay beside the lit room.
