import random
import test_tabs { css, open_tab, role, wait }
import ./player { FakeSpeaker, drag, hold, is_dark, open_to_play_by_ear, played }
import ./rules/layout { standing }
import ./rules/tour
import ./saves { saved_attempt, set_bench }
import ./speaker { Speaker }

with test_tabs

// The first room's wall is 4.2 m to the right of A, 3.4 m from B and 1.8 m from C.
const from_a = (979, 99)
const from_b = (793, 99)
const from_c = (419, 99)

test "each spot in the dark room has its own echo" with Speaker = FakeSpeaker {} {
  tab = open_tab("/")
  expect played() == []
  tab.click("Spot A in the dark room")
  tab.click("Dark room from B")
  tab.press_in("Spot C in the dark room", "enter")
  wait(10s)
  expect played() == [[from_a], [from_b], [from_c]]
}

test "a panel that's set down is heard from where the player stands" with Speaker = FakeSpeaker {} {
  tab = open_tab("/")
  tab.click("Your room from B")
  tab.click("Panel 1")
  tab.click("Turn left")
  tab.click("Turn right")
  wait(200ms)
  expect played() == [[], [(653, 50)]]
  expect tab.attribute(css(".paths"), "transform") == "translate(420 460)"
  expect tab.attribute(css(".path"), "y2") == "-280"
}

test "Both plays the dark room, and then yours once its echoes are over"
    with Speaker = FakeSpeaker {} {
  tab = open_tab("/")
  tab.click("Both from A")
  wait(1400ms)
  expect played() == [[from_a]] and tab.count(css("#dark-room .ring")) == 1
  wait(200ms)
  expect played() == [[from_a], []] and tab.count(css("#bench .ring")) == 1
  wait(10s)
  expect played().size == 2 and tab.count(css(".ring")) == 0
}

test "a new click calls off the rest of a comparison" with Speaker = FakeSpeaker {} {
  tab = open_tab("/")
  tab.click("Both from A")
  tab.click("Dark room from C")
  wait(10s)
  expect played() == [[from_a], [from_c]]
}

test "Repeat goes on through a move until it's switched off" with Speaker = FakeSpeaker {} {
  tab = open_tab("/")
  tab.click("Repeat")
  tab.click("Panel 1")
  wait(5s)
  tab.click("Repeat")
  wait(20s)
  expect played() == [[from_a], [(186, 50)], [from_a], [(186, 50)]]
}

test "the player is told if there's no sound" with Speaker = FakeSpeaker { works: false } {
  tab = open_tab("/")
  expect tab.count(role(:alert)) == 0
  tab.click("Dark room from A")
  expect tab.has_text(role(:alert), "won't make a sound")
}

test "a real browser takes the sound" {
  tab = open_tab("/")
  tab.click("Panel 1")
  drag(tab, (400.0, 180.0), (400.0, 600.0))
  tab.click("Both from A")
  wait(5s)
  expect tab.count(role(:alert)) == 0
}

test "Repeat plays both rooms when it's switched on just after a move"
    with Speaker = FakeSpeaker {} {
  tab = open_tab("/")
  tab.click("Panel 1")
  wait(500ms)
  tab.click("Repeat")
  wait(4s)
  expect played() == [[(186, 50)], [from_a], [(186, 50)]]
}

test "whatever the player does to the bench, and whenever, Repeat goes on with both rooms"
    with Speaker = FakeSpeaker {} {
  var rng = random.new(each(0..12))
  tab = open_tab("/")
  var keys = List.filled_by(3, _ => ["1", "up", "e", "backspace", "ctrl+z", "h"][rng.below(6)])
  keys.insert(rng.below(4), "r")
  for key in ["1"] + keys {
    tab.press(key)
    wait(Duration.from_ms(rng.below(1200)))
  }

  // No move puts the panel where it would sound like the hidden wall.
  wait(2s)
  earlier = played().size
  wait(7s)
  is_dark_room = played()[earlier..].map(echoes => echoes == [from_a])
  expect is_dark_room.size >= 4
  for i in 1..is_dark_room.size { expect is_dark_room[i] != is_dark_room[i - 1] }
}

test "Repeat keeps to one room if the player picks one" with Speaker = FakeSpeaker {} {
  tab = open_tab("/")
  tab.click("Dark room from A")
  tab.click("Repeat")
  wait(4s)
  expect played() == [[from_a], [from_a], [from_a]]
}

test "Undo and Redo answer with a click in the player's room" with Speaker = FakeSpeaker {} {
  tab = open_to_play_by_ear()
  hold(tab, "right", 45)
  tab.key_up("right")
  wait(5s)

  // From A, these are 1.6 m and 6.1 m to the right.
  for (button, across, echo) in [("Undo", "5.0", (373, 99)), ("Redo", "9.5", (1422, 99))] {
    earlier = played().size
    tab.click(button)
    wait(200ms)
    expect tab.name_of(css(".panel")) == "Panel 1: {across} m across, 2.5 m down, turned 90°"
    expect played()[earlier..] == [[echo]] and tab.name_of(css(".sounding")) == "Your room from A"
    expect is_dark(tab)
  }
}

// One press to the right lights the room. The second matches already, as only a bench that was
// edited by hand can in the dark, so it's Undo that lights it.
const starts = [(720, 350, 90), (790, 350, 90)]

test "whatever changes the bench is answered once, by the new bench's echoes or by the chime"
    with Speaker = FakeSpeaker {} {
  set_time_limit(120s)
  var rng = random.new(each(0..3))
  (room, tab) = (tour.rooms[0], open_tab("/?room=1"))
  controls: List<Str> = ["Panel 1", "Turn left", "Put away", "Undo", "Redo"]
  for game_number in 0..6 {
    set_bench(tab, 1, [starts[game_number % 2]])
    from = Spot.all[rng.below(3)]
    tab.click("Your room from {from.letter}")
    tab.press("1")
    wait(5s)
    for _ in 0..12 {
      // Now and then, another tab changes the bench without this one hearing.
      if rng.below(10) == 0 and is_dark(tab) { set_bench(tab, 1, [starts[0]], is_heard: false) }
      before = saved_attempt(tab, 1).layout
      (was_dark, earlier) = (is_dark(tab), Speaker.play.calls.size)
      step = (controls + ["right", "backspace", "ctrl+z", "ctrl+z", "ctrl+shift+z"])[rng.below(10)]
      if not controls.has(step) { tab.press(step) } else if tab.is_enabled(step) { tab.click(step) }
      wait(5s)

      (after, calls) = (saved_attempt(tab, 1).layout, Speaker.play.calls)
      sounds = calls[earlier..].map(call => call.args.sound)
      if was_dark and not is_dark(tab) {
        expect sounds == [synth.chime()]
      } else if after != before {
        expect sounds == [synth.click_and_echoes(room.echoes_of(standing(after), from))]
      } else if step is "Undo" | "Redo" | "ctrl+z" | "ctrl+shift+z" {
        expect sounds.is_empty()
      }
    }
  }
}
