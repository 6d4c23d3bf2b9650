import test_tabs { css, open_blank_tab, open_tab }

with test_tabs

test "the first screen says what to do, until it's been done" {
  tab = open_tab("/")
  expect tab.texts(css(".caption")) == [
    "There are walls here that you can't see. Put on headphones, and click a spot.",
    "Take a panel from the rack below, and build what you hear.",
  ]
  tab.click("Spot B in the dark room")
  tab.click("Panel 1")
  expect tab.texts(css(".caption")).join("")
    == "Drag the panel to slide it, or drag one of its ends to turn it."
}

test "the largest room fits a laptop's window without scrolling" {
  tab = open_tab("/?room=8")
  cards = tab.bounding_box(css(".stations"))
  expect cards.y + cards.height <= 800.0
}

test "a phone fits the page, and a finger can take out a panel" {
  tab = open_blank_tab()
  tab.add_touch_screen()
  tab.resize(340, 700)
  tab.visit("/?room=8")
  tab.tap("Panel 6")
  expect tab.count(css(".panel")) == 1 and not tab.overflows_horizontally(css("html"))
}

test "clicking about at random breaks nothing" {
  set_time_limit(120s)
  open_tab("/?room=5").run_random_steps(80)
}
