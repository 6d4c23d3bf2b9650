// Picking one echo, and what's heard while it's picked.
import test_tabs { css, open_tab, wait }
import ./player { FakeSpeaker, is_dark, last_played, open_without_strip, picks, press_all, tally }
import ./speaker { Speaker }

with test_tabs, Speaker = FakeSpeaker {}

// These are the shares of the right ear for echoes at 50° to the left, and 70° to the right.
const left_50 = 15
const right_70 = 95

test "Later steps through the echoes, and with no total yet, past the last there's just the click" {
  tab = open_without_strip(8)
  expect picks(tab) == List.filled(3, "All echoes") and tab.is_disabled("Earlier at A")
  alone = [[(282, 42)], [(457, 7)], [(788, left_50)], [(949, 46)], [(1140, right_70)], []]
  for index, echoes in alone {
    tab.click("Later at A")
    expect picks(tab)[0] == "Echo {index + 1}" and last_played() == echoes
    expect tab.attribute(css("#dark-room .ring"), "r") == "709"
    expect tally(tab, :a) == "Listen to all echoes to compare"
  }

  expect tab.is_disabled("Later at A")
  for _ in 0..6 { tab.click("Earlier at A") }
  expect picks(tab)[0] == "All echoes" and last_played() == alone.flat_map(echoes => echoes)
  expect tally(tab, :a) == "Listen to your room to compare"
}

test "each spot keeps its own pick, until a hint for that spot or a reload" {
  tab = open_without_strip(8)
  for (letter, steps) in [("A", 5), ("B", 2), ("C", 2)] {
    for _ in 0..steps { tab.click("Later at {letter}") }
  }

  for (letter, ms) in [("B", 496), ("A", 1140), ("C", 452), ("A", 1140), ("B", 496)] {
    tab.click("Spot {letter} in the dark room")
    expect last_played() == [(ms, right_70)]
  }

  tab.click("Hint")
  expect picks(tab) == ["Echo 5 of 5", "All echoes", "Echo 2 of 4"] and last_played().size > 1
  tab.reload()
  expect picks(tab) == List.filled(3, "All echoes")
}

test "leaving the room or starting over returns every pick" {
  tab = open_without_strip(2)
  press_all(tab, ". c . .")
  expect picks(tab) == ["Echo 1", "All echoes", "Echo 2"]
  for button in each(["Room 3", "Room 2"], ["Start over", "Clear the bench"]) { tab.click(button) }
  expect picks(tab) == List.filled(3, "All echoes")
}

test "comma and period step where the player stands, and do nothing past either end" {
  tab = open_without_strip(2)
  tab.click("Later at B")
  press_all(tab, ". . .")
  expect picks(tab) == ["All echoes", "Echo 2", "All echoes"] and Speaker.play.calls.size == 2
  press_all(tab, ", , ,")
  expect picks(tab) == List.filled(3, "All echoes") and Speaker.play.calls.size == 4
}

test "the player's room gives only the chosen panel's echo, in Both and after a move" {
  tab = open_without_strip(2)
  press_all(tab, "1 2 c . .")
  tab.click("Both from C")
  expect last_played() == [(839, 50)]
  wait(1400ms)
  expect tab.name_of(css(".sounding")) == "Your room from C" and last_played() == []
  expect tab.count(css(".path")) == 1 and tab.count(css(".flash")) == 0

  // Panel 1 was in the way of panel 2, and then the two coincide.
  for keys in ["1", "2 down down down", "1"] {
    press_all(tab, keys)
    wait(200ms)
    expect last_played() == [(653, 50)] and tab.count(css(".flash")) == 1
  }

  tab.click("Put away")
  wait(200ms)
  expect last_played() == []
}

test "on Repeat, a step carries on from its spot with the same rooms, and keeps the beat" {
  (key, rooms) = each(("a", ["Dark room", "Your room"]), ("y", ["Your room", "Your room"]))
  tab = open_without_strip(2)
  press_all(tab, "1 r {key}")
  wait(2s)
  tab.click("Later at C")

  // C's farthest echo is at 3.6 m, so a click lasts 1352 ms whatever is picked.
  for room in rooms[..] + rooms {
    for pause in [20ms, 1300ms] {
      wait(pause)
      expect tab.name_of(css(".sounding")) == "{room} from C"
      expect last_played() == if room == "Dark room" { [(606, 1)] } else { [(653, 50)] }
    }

    wait(32ms)
  }
}

test "a count that was earned outlasts a pick, but one echo can't earn it again" {
  tab = open_without_strip(2)
  press_all(tab, "1 a")
  wait(3s)
  tab.press(".")
  expect tally(tab, :a) == "0 of 2 echoes paired · 1 stray"
  press_all(tab, "up a")
  wait(3s)
  expect tally(tab, :a) == "Listen to all echoes to compare"
}

test "matching the picked echo at every spot doesn't match the room" {
  tab = open_without_strip(2)

  // These all come from the wall ahead, and panel 2 ends up along it.
  press_all(tab, "a . . b . c . . 2 up up up up up")
  for key in "a b c".words() {
    press_all(tab, "{key} d")
    picked = last_played()
    tab.press("y")
    expect picked.size == 1 and last_played() == picked
  }

  expect is_dark(tab)
}

test "a click for one echo answers the first screen's advice" {
  tab = open_tab("/")
  expect tab.count(css(".beckon")) == 3
  tab.click("Later at A")
  expect tab.count(css(".beckon")) == 0
}
