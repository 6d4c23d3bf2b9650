import test_tabs { css, open_tab }
import ./player { open_at_size, picks, press_all }
import ./saves { exact_copy, save }

with test_tabs

test "the first screen says what to do, until it's been done" {
  tab = open_tab("/")
  expect tab.texts(css(".caption")) == [
    "There are walls here that you can't see. Put on headphones, and click a spot.",
    "Take a panel from the rack below, and build what you hear.",
  ]
  tab.click("Spot B in the dark room")
  tab.click("Panel 1")
  expect tab.texts(css(".caption")).join("")
    == "Drag the panel to slide it, or drag one of its ends to turn it."
}

test "the largest room fits a laptop's window without scrolling" {
  tab = open_tab("/?room=8")
  cards = tab.bounding_box(css(".stations"))
  expect cards.y + cards.height <= 800.0
}

test "it still fits with an echo picked, a reason on show, or the room lit" {
  tab = open_tab("/?room=8")
  if each(false, true) {
    save(tab, 8, exact_copy(8))
    press_all(tab, "1 up")
    expect tab.is_visible("Next room")
  } else {
    press_all(tab, "1 2 .")
    expect tab.is_visible("Listen to all echoes to compare")
    expect tab.is_visible("Panel 1 is in the way of panel 2.")
  }

  cards = tab.bounding_box(css(".stations"))
  expect cards.y + cards.height <= 800.0
}

test "a pick with its total stays on one line between the buttons, which don't move" {
  tab = open_at_size(each(320, 390, 961, 1280), 800, room: 8)
  tab.click("Dark room from C")
  row = css("#station-c .picker > *")
  before = tab.bounding_boxes(row)
  for step in ["Later", "Later", "Later", "Later", "Earlier", "Later"] {
    tab.click("{step} at C")
    expect tab.bounding_boxes(row) == before
    expect not tab.overflows_horizontally(css("#station-c .pick"))
  }

  expect picks(tab)[2] == "Echo 4 of 4" and not tab.overflows_horizontally(css("#station-c"))
}

test "clicking about at random breaks nothing" {
  set_time_limit(120s)
  open_tab("/?room=5").run_random_steps(80)
}
