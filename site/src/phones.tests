// Playing by finger, on screens that can't show the whole page.
import random
import test_tabs { BrowserTab, css }
import ./floor
import ./player { FakeSpeaker, bench, open_on_phone, picks, press_all }
import ./speaker { Speaker }

with test_tabs

// Slides a finger between two places on the bench, and gives how many pixels the page scrolled
// down.
fn swipe(tab: BrowserTab, from: (F64, F64), to: (F64, F64)) -> F64 {
  tab.finger_down(bench, from.0, from.1)
  before = tab.bounding_box(bench).y
  tab.finger_move(bench, to.0, to.1)
  tab.finger_up()
  before - tab.bounding_box(bench).y
}

// Whether swiping from this depth of the floor to this height on the screen brings the target
// wholly into view. A busy Chromium drops some of a finger's moves, so it may take more than one
// swipe.
fn can_swipe_to(tab: BrowserTab, target: Str, from: F64, to_pixel: Int, height: Int) -> Bool {
  for _ in 0..5 {
    // Putting a finger down may scroll the bench into view, so it's measured afterward.
    tab.finger_down(bench, 100.0, from)
    before = tab.bounding_box(bench)
    (_, to) = floor.place_at(0.0, (F64(to_pixel) - before.y) / before.height)
    tab.finger_move(bench, 100.0, to)
    tab.finger_up()
    expect (tab.bounding_box(bench).y - before.y) * (to - from) > 0.0
    box = tab.bounding_box(target)
    if box.y >= 0.0 and box.y + box.height <= F64(height) { return true }
  }

  false
}

test "on a phone held sideways, the bench fits, and swipes on it reach the rack and the dark room"
    with Speaker = FakeSpeaker {} {
  (width, height) = each((740, 360), (667, 375))
  tab = open_on_phone(width, height)
  expect tab.bounding_box(bench).height <= F64(height)
  expect can_swipe_to(tab, css(".rack"), 600.0, height / 2, height)
  expect can_swipe_to(tab, "Spot A in the dark room", 10.0, height - 5, height)
}

test "on a phone, empty floor scrolls the page, while a panel slides and turns, and a spot clicks"
    with Speaker = FakeSpeaker {} {
  set_time_limit(120s)
  (width, height) = each((740, 360), (667, 375), (390, 844))
  tab = open_on_phone(width, height)
  tab.tap("Panel 1")
  expect swipe(tab, (500.0, 180.0), (500.0, 380.0)) == 0.0
  expect tab.name_of(css(".panel")) == "Panel 1: 5.0 m across, 3.8 m down, turned 0°"
  expect swipe(tab, (750.0, 380.0), (700.0, 580.0)) == 0.0
  expect tab.name_of(css(".panel")) == "Panel 1: 5.0 m across, 3.8 m down, turned 45°"
  tab.tap("Spot C in your room")
  expect tab.name_of(css(".sounding")) == "Your room from C"
  expect swipe(tab, (900.0, 600.0), (900.0, 300.0)) > 0.0
  expect tab.name_of(css(".panel")) == "Panel 1: 5.0 m across, 3.8 m down, turned 45°"
}

test "on any screen, the whole bench can be seen at once, at the dark room's scale"
    with Speaker = FakeSpeaker {} {
  tab = open_on_phone(390, 844, room: 8)
  for width in [320, 568, 667, 760, 761, 932, 1280] {
    for height in [240, 320, 375, 540, 844] {
      tab.resize(width, height)
      (yours, dark) = (tab.bounding_box(bench), tab.bounding_box(css("#dark-room")))
      expect yours.height <= F64(height) and yours.width >= 240.0
      expect (yours.width - dark.width).abs() < 0.1
    }
  }
}

test "on any screen, a swipe from anywhere on the bench moves a panel or the page, but never both"
    with Speaker = FakeSpeaker {} {
  set_time_limit(120s)
  (width, height) = each((568, 320), (844, 390), (390, 500), (1024, 600))
  tab = open_on_phone(width, height, room: 8)

  // The panel lies from 3 m to 7 m across, 1 m down, clear of the spots, which would take a press.
  // The floor also has a hint's marks and a path.
  press_all(tab, "1 h" + " up".repeat(8))
  laid_out = tab.name_of(css(".panel"))
  var rng = random.new(width)
  for try_number in 0..12 {
    is_on_panel = try_number % 3 == 0
    (x, y) = if is_on_panel {
      (300 + rng.below(401), 70 + rng.below(61))
    } else {
      (rng.below(1001), 200 + rng.below(300))
    }

    // The page may be at one of its ends, so a swipe that moves nothing is tried the other way too.
    has_scrolled = [150, -150].any(by => {
      tab.name_of(css(".panel")) == laid_out
        and swipe(tab, (F64(x), F64(y)), (F64(x), F64(y + by))) != 0.0
    })

    has_moved = tab.name_of(css(".panel")) != laid_out
    expect (has_moved, has_scrolled) == (is_on_panel, not is_on_panel)
    if has_moved { tab.press("ctrl+z") }
  }
}

test "a phone fits the page, and a finger can take out a panel" {
  tab = open_on_phone(340, 700, room: 8)
  tab.tap("Panel 6")
  expect tab.count(css(".panel")) == 1 and not tab.overflows_horizontally(css("html"))
}

test "on a phone, a finger can pick an echo and play Together at any spot" {
  tab = open_on_phone(340, 700, room: 8)
  for letter in ["A", "B", "C"] {
    tab.tap("Later at {letter}")
    tab.tap("Together from {letter}")
    expect tab.name_of(css(".sounding")) == "Together from {letter}"
  }

  expect picks(tab) == List.filled(3, "Echo 1")
  expect not tab.overflows_horizontally(css("html"))
    and not tab.overflows_horizontally(css("#station-a"))
}

test "a finger picks the nearest tick, even through the sweep and one of the player's"
    with Speaker = FakeSpeaker {} {
  tab = open_on_phone(340, 1300, room: 8)
  press_all(tab, "4 d")

  // A's ticks are at (121, -10), (196, -65), (338, -50), (407, -5) and (489, 70).
  for (x, y, pick) in [(130.0, 0.0, 1), (365.0, -20.0, 3), (380.0, -20.0, 4), (525.0, 40.0, 5)] {
    tab.finger_down(css("#station-a .strip"), x, y)
    tab.finger_up()
    expect picks(tab)[0] == "Echo {pick} of 5"
  }
}
