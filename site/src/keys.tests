import test_tabs { BrowserTab, css, open_tab }
import ./player { bench, line_at }

with test_tabs

fn press_all(tab: BrowserTab, keys: Str) {
  for key in keys.words() { tab.press(key) }
}

test "a room can be matched by ear from the keyboard alone" {
  tab = open_tab("/")
  press_all(tab, "s a 1" + " e".repeat(18) + " down".repeat(10) + " right".repeat(22))
  expect line_at(tab, ".board") == "720,100 720,600" and tab.count(css(".lit")) == 0
  tab.press("right")
  expect tab.count(css(".lit")) == 1 and tab.is_visible("Room 1, matched by ear")
}

test "the keys move the chosen panel and no other" {
  tab = open_tab("/?room=2")
  press_all(tab, "up q backspace 3")
  expect tab.count(css(".panel")) == 0 and tab.is_disabled("Undo")
  press_all(tab, "1 2 up left q")
  expect tab.name_of(css(".panel.chosen")) == "Panel 2: 4.9 m across, 1.4 m down, turned 175°"
  tab.press_in("Panel 1: 5.0 m across, 1.8 m down, turned 0°", "backspace")
  expect tab.texts(css(".panel")) == ["2"]
  tab.press("ctrl+z")
  expect tab.texts(css(".panel")) == ["1", "2"]
  tab.press("ctrl+shift+z")
  expect tab.texts(css(".panel")) == ["2"]
}

test "an arrow that's held keeps sliding" {
  tab = open_tab("/")
  tab.press("1")
  tab.key_down("up")
  tab.key_repeat("up")
  tab.key_up("up")
  expect line_at(tab, ".board") == "250,160 750,160"
}

test "Escape, or another move, calls off a drag" {
  tab = open_tab("/")
  press_all(tab, "1 up")
  tab.point_at(bench, 400.0, 170.0)
  tab.pointer_down()
  tab.point_at(bench, 400.0, 600.0)
  (key, y) = each(("escape", 170), ("up", 160), ("ctrl+z", 180))
  tab.press(key)
  tab.point_at(bench, 400.0, 620.0)
  tab.pointer_up()
  expect line_at(tab, ".board") == "250,{y} 750,{y}"
}

test "letters pick the spot and the room to click in" {
  tab = open_tab("/")
  press_all(tab, "c y")
  expect tab.name_of(css(".sounding")) == "Your room from C"
  press_all(tab, "b y d")
  expect tab.name_of(css(".sounding")) == "Dark room from B"
}

test "R switches Repeat on and off" {
  tab = open_tab("/")
  tab.press("r")
  expect tab.is_checked("Repeat")
  tab.press("r")
  expect not tab.is_checked("Repeat")
}
