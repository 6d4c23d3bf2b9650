import random
import test_tabs { BrowserTab, css, open_tab }
import ./player { FakeSpeaker, bench, board, drag, open_at_size, open_with_panel_out, press_all }
import ./speaker { Speaker }

with test_tabs

const laid_out = "250,180 750,180"

test "a panel stays in the rack until it's clicked, and a second click leaves it where it is" {
  tab = open_tab("/")
  expect tab.count(css(".panel")) == 0 and tab.is_disabled("Turn left")
  tab.click("Panel 1")
  expect board(tab) == laid_out
  tab.click("Turn right")
  tab.click("Panel 1")
  expect board(tab) == "251,158 749,202"
  expect tab.name_of(css(".panel")) == "Panel 1: 5.0 m across, 1.8 m down, turned 5°"
  tab.click("Turn left")
  expect board(tab) == laid_out
  tab.click("Put away")
  expect tab.count(css(".panel")) == 0 and tab.is_disabled("Put away")
}

test "a panel slides by its body, without jumping to the pointer, and turns by either end" {
  tab = open_with_panel_out()
  drag(tab, (400.0, 180.0), (200.0, 350.0))
  expect board(tab) == "50,350 550,350"
  drag(tab, (50.0, 350.0), (300.0, 50.0))
  expect board(tab) == "300,100 300,600"
  drag(tab, (300.0, 600.0), (500.0, 550.0))
  expect board(tab) == "123,173 477,527"
}

test "a panel can be dragged out of the rack, and off the floor to put it back" {
  tab = open_tab("/")
  tab.hover("Panel 1")
  tab.pointer_down()
  tab.point_at(bench, 600.0, 600.0)
  tab.pointer_up()
  expect board(tab) == "350,600 850,600"
  drag(tab, (600.0, 600.0), (600.0, 780.0))
  expect tab.count(css(".panel")) == 0
}

test "a panel that's dragged out and straight back stays in the rack" {
  tab = open_tab("/")
  tab.hover("Panel 1")
  tab.pointer_down()
  tab.point_at(bench, 600.0, 600.0)
  tab.hover("Panel 1")
  tab.pointer_up()
  expect tab.count(css(".panel")) == 0 and tab.is_disabled("Undo")
}

test "a panel is put away only if its body is carried over half a meter off the floor" {
  tab = open_with_panel_out()
  drag(tab, (750.0, 180.0), (500.0, 800.0))
  expect tab.name_of(css(".panel")) == "Panel 1: 5.0 m across, 2.5 m down, turned 90°"
  drag(tab, (500.0, 100.0), (500.0, 740.0))
  expect tab.name_of(css(".panel")) == "Panel 1: 5.0 m across, 4.5 m down, turned 90°"
  drag(tab, (500.0, 600.0), (500.0, 760.0))
  expect tab.count(css(".panel")) == 0
}

test "a whole drag is one step to undo, and a mere press is none" {
  tab = open_with_panel_out()
  drag(tab, (400.0, 180.0), (400.0, 600.0))
  drag(tab, (400.0, 600.0), (402.0, 606.0))
  tab.click("Undo")
  expect board(tab) == laid_out
  tab.click("Redo")
  expect board(tab) == "250,600 750,600" and tab.is_disabled("Redo")
}

test "a drag that's interrupted leaves the panel where it was" {
  tab = open_with_panel_out()
  tab.finger_down(bench, 400.0, 180.0)
  tab.finger_move(bench, 400.0, 600.0)
  expect board(tab) == "250,600 750,600"
  tab.cancel_touch()
  expect board(tab) == laid_out
}

test "leaving the window calls a drag off, even if the button is still down on coming back" {
  tab = open_with_panel_out()
  tab.point_at(bench, 400.0, 180.0)
  tab.pointer_down()
  tab.point_at(bench, 400.0, 600.0)
  expect board(tab) == "250,600 750,600"
  tab.hide()
  tab.show()
  expect board(tab) == laid_out
  tab.point_at(bench, 400.0, 500.0)
  tab.pointer_up()
  expect board(tab) == laid_out
}

test "a second finger doesn't take a panel from the first" {
  tab = open_with_panel_out()
  tab.finger_down(bench, 400.0, 180.0)
  tab.finger_down(bench, 750.0, 180.0, finger: 2)
  tab.finger_move(bench, 750.0, 500.0, finger: 2)
  tab.finger_up(finger: 2)
  expect board(tab) == laid_out
  tab.finger_move(bench, 400.0, 80.0)
  tab.finger_up()
  expect board(tab) == "250,80 750,80"
}

test "a panel turns by its own end when another stands beside it" {
  tab = open_tab("/?room=2")
  tab.click("Panel 1")
  tab.click("Panel 2")
  drag(tab, (250.0, 180.0), (250.0, 430.0))
  expect tab.name_of(css(".panel.chosen")) == "Panel 1: 5.0 m across, 1.8 m down, turned 135°"
}

// Slides a finger or the mouse down the floor by a meter.
fn pull_down(tab: BrowserTab, x: Int, y: Int, is_finger: Bool) {
  if not is_finger { return drag(tab, (F64(x), F64(y)), (F64(x), F64(y + 100))) }
  tab.finger_down(bench, F64(x), F64(y))
  tab.finger_move(bench, F64(x), F64(y + 100))
  tab.finger_up()
}

test "among crowded panels, a press on or beside any part of one takes hold of that part"
    with Speaker = FakeSpeaker {} {
  set_time_limit(120s)
  is_finger = each(false, true)
  tab = open_at_size(1280, 800, room: 8, has_touch: is_finger)

  // They come out of the rack 30 cm apart, and the last three are shorter.
  press_all(tab, "1 2 3 4 5 6")
  var rng = random.new(Int(is_finger))
  for number in 1..=6 {
    (y, half) = (210 - 30 * number, if number <= 3 { 200 } else { 150 })
    for x in [500 - half, 500, 520 + rng.below(60), 500 + half] {
      pull_down(tab, x, y - 9 + rng.below(19), is_finger)
      label = tab.name_of(css(".panel.chosen"))
      expect label.starts_with("Panel {number}: 5.0 m across")
      has_slid = label.ends_with("{meters(y + 100)} down, turned 0°")
      has_turned = not label.ends_with("turned 0°")
      expect (has_slid, has_turned) == ((x - 500).abs() < half, (x - 500).abs() == half)
      tab.press("ctrl+z")
    }
  }
}

test "a click chooses the nearest panel, and the keys then move that one" {
  tab = open_tab("/?room=2")
  press_all(tab, "1 2")
  tab.point_at(bench, 600.0, 168.0)
  tab.pointer_down()
  tab.pointer_up()
  tab.press("down")
  expect tab.name_of(css(".panel.chosen")) == "Panel 1: 5.0 m across, 1.9 m down, turned 0°"
}

test "a click on the rack that slips a little doesn't put its panel away" {
  tab = open_with_panel_out()
  tab.point_at("Panel 1", 20.0, 25.0)
  tab.pointer_down()
  tab.point_at("Panel 1", 26.0, 25.0)
  tab.pointer_up()
  expect tab.count(css(".panel")) == 1
}

// Presses the middle of the target, and slips by this many pixels before letting go.
fn press_unsteadily(tab: BrowserTab, target: Str, slip: (F64, F64), is_finger: Bool) {
  (box, page) = (tab.bounding_box(target), tab.bounding_box(css("main")))
  (x, y) = (box.x - page.x + box.width / 2.0, box.y - page.y + box.height / 2.0)
  if is_finger {
    tab.finger_down(css("main"), x, y)
    tab.finger_move(css("main"), x + slip.0, y + slip.1)
    tab.finger_up()
  } else {
    tab.point_at(css("main"), x, y)
    tab.pointer_down()
    tab.point_at(css("main"), x + slip.0, y + slip.1)
    tab.pointer_up()
  }
}

test "on any screen, an unsteady click or tap does just what a steady one would"
    with Speaker = FakeSpeaker {} {
  set_time_limit(120s)
  (width, is_finger) = each((340, true), (800, true), (800, false), (1280, false))
  tab = open_at_size(width, 1100, has_touch: is_finger)
  for (x, y) in [(1.0, 0.0), (0.0, -1.0), (-0.7, 0.7)] {
    // The first press takes the panel out, and the others only choose it.
    for (target, pixels) in [("Panel 1", 12.0), ("Panel 1", 12.0), (css(".tag"), 4.0)] {
      press_unsteadily(tab, target, (x * pixels, y * pixels), is_finger)
      expect tab.count(css(".panel")) == 1 and board(tab) == laid_out
    }

    tab.press("backspace")
  }
}
