import test_tabs { BrowserTab, css, open_tab, wait }
import ./player {
  FakeSpeaker, bench, board, drag, hold, is_dark, open_to_play_by_ear, picks, press_all, tally,
}
import ./speaker { Speaker }

with test_tabs

test "a room can be matched by ear from the keyboard alone" {
  tab = open_tab("/")
  press_all(tab, "s a 1" + " e".repeat(18) + " down".repeat(10) + " right".repeat(22))
  expect board(tab) == "720,100 720,600" and tab.count(css(".lit")) == 0
  tab.press("right")
  expect tab.count(css(".lit")) == 1 and tab.is_visible("Room 1, matched by ear")
}

test "README.md's first match is by ear, since the strip was on but showed no dark room's tick"
    with Speaker = FakeSpeaker {} {
  tab = open_tab("/")
  press_all(tab, "1" + " e".repeat(18) + " right".repeat(22))
  expect tab.is_checked("Echo strip") and tab.count(css(".tick.hidden")) == 0
  tab.press("right")
  expect where_it_stands(tab) == upright_at("7.3")
  expect tab.has_text(css(".headline"), "A match, by ear alone!")
}

test "the keys move the chosen panel and no other" {
  tab = open_tab("/?room=2")
  press_all(tab, "up q backspace 3")
  expect tab.count(css(".panel")) == 0 and tab.is_disabled("Undo")
  press_all(tab, "1 2 up left q")
  expect tab.name_of(css(".panel.chosen")) == "Panel 2: 4.9 m across, 1.4 m down, turned 175°"
  tab.press_in("Panel 1: 5.0 m across, 1.8 m down, turned 0°", "backspace")
  expect tab.texts(css(".panel")) == ["2"]
  tab.press("ctrl+z")
  expect tab.texts(css(".panel")) == ["1", "2"]
  tab.press("ctrl+shift+z")
  expect tab.texts(css(".panel")) == ["2"]
}

test "after leaving the window, tabbing onto a panel still chooses it"
    with Speaker = FakeSpeaker {} {
  tab = open_tab("/?room=2")
  press_all(tab, "2 1")
  tab.focus(css(".panel.chosen"))
  tab.hide()
  tab.show()
  tab.press("tab")
  expect tab.texts(css(".panel.chosen")) == ["2"]
}

test "an arrow that's held keeps sliding" {
  tab = open_tab("/")
  tab.press("1")
  hold(tab, "up", 2)
  tab.key_up("up")
  expect board(tab) == "250,160 750,160"
}

test "Escape, or another move, calls off a drag" {
  tab = open_tab("/")
  press_all(tab, "1 up")
  tab.point_at(bench, 400.0, 170.0)
  tab.pointer_down()
  tab.point_at(bench, 400.0, 600.0)
  (key, y) = each(("escape", 170), ("up", 160), ("ctrl+z", 180))
  tab.press(key)
  tab.point_at(bench, 400.0, 620.0)
  tab.pointer_up()
  expect board(tab) == "250,{y} 750,{y}"
}

test "letters pick the spot and the room to click in" {
  tab = open_tab("/")
  press_all(tab, "c y")
  expect tab.name_of(css(".sounding")) == "Your room from C"
  press_all(tab, "b y d")
  expect tab.name_of(css(".sounding")) == "Dark room from B"
}

test "R switches Repeat on and off" {
  tab = open_tab("/")
  tab.press("r")
  expect tab.is_checked("Repeat")
  tab.press("r")
  expect not tab.is_checked("Repeat")
}

fn where_it_stands(tab: BrowserTab) -> Text { tab.name_of(css(".panel")) }

fn upright_at(across: Str) -> Text { "Panel 1: {across} m across, 2.5 m down, turned 90°" }

test "a held key carries a panel past a match, and the room stays dark"
    with Speaker = FakeSpeaker {} {
  tab = open_to_play_by_ear()
  hold(tab, "right", 45)
  tab.key_up("right")
  if each(false, true) { tab.reload() }
  expect where_it_stands(tab) == upright_at("9.5") and is_dark(tab)
  expect tab.name_of(css("nav [aria-current]")) == "Room 1"
}

test "a held key's move is judged when the key comes up" with Speaker = FakeSpeaker {} {
  tab = open_to_play_by_ear()
  hold(tab, "right", 26)
  expect where_it_stands(tab) == upright_at("7.6") and is_dark(tab)
  tab.key_up("right")
  expect not is_dark(tab) and tab.has_text(css(".headline"), "A match, by ear alone!")
}

test "Escape, or leaving the window, calls off a held key until it's pressed afresh"
    with Speaker = FakeSpeaker {} {
  tab = open_to_play_by_ear()
  hold(tab, "right", 26)
  if each(false, true) {
    tab.press("escape")
  } else {
    tab.hide()
    tab.show()
  }

  tab.key_repeat("right")
  tab.key_up("right")
  expect where_it_stands(tab) == upright_at("5.0") and is_dark(tab)
  tab.press("right")
  expect where_it_stands(tab) == upright_at("5.1")
}

test "each tap is judged by itself" with Speaker = FakeSpeaker {} {
  tab = open_to_play_by_ear()
  press_all(tab, "right ".repeat(22))
  expect where_it_stands(tab) == upright_at("7.2") and is_dark(tab)
  tab.press("right")
  expect where_it_stands(tab) == upright_at("7.3") and not is_dark(tab)
}

test "a held key turns a panel past a match, and one Undo takes it all back"
    with Speaker = FakeSpeaker {} {
  set_time_limit(120s)
  tab = open_to_play_by_ear()
  press_all(tab, "q ".repeat(18))
  drag(tab, (500.0, 250.0), (750.0, 350.0))
  hold(tab, "e", 27)
  tab.key_up("e")
  expect where_it_stands(tab) == "Panel 1: 7.5 m across, 3.5 m down, turned 135°" and is_dark(tab)
  tab.click("Undo")
  expect where_it_stands(tab) == "Panel 1: 7.5 m across, 3.5 m down, turned 0°"
}

test "a key is set down though Shift, Tab or the help came while it was held"
    with Speaker = FakeSpeaker {} {
  tab = open_tab("/?room=2")
  press_all(tab, "2 1")
  hold(tab, "e", 3)
  match each(0..3) {
    0 => tab.key_down("shift")
    1 => tab.focus("Panel 2: 5.0 m across, 1.5 m down, turned 0°")
    else => tab.click("How to play")
  }

  tab.key_up("e")
  other = open_tab("/?room=2")
  expect other.count("Panel 1: 5.0 m across, 1.8 m down, turned 15°") == 1
  expect other.count("Panel 2: 5.0 m across, 1.5 m down, turned 0°") == 1
}

test "letting go of ⌘ calls off a held key, which a Mac may never report as up"
    with Speaker = FakeSpeaker {} {
  tab = open_to_play_by_ear()
  hold(tab, "right", 26)
  tab.key_down("meta")
  tab.key_up("meta")
  tab.press("left")
  tab.reload()
  expect where_it_stands(tab) == upright_at("4.9") and is_dark(tab)
}

test "going to another room calls off a held key" with Speaker = FakeSpeaker {} {
  tab = open_to_play_by_ear()
  hold(tab, "right", 26)
  tab.click("Room 2")
  tab.key_up("right")
  expect tab.count(css(".panel")) == 0
  tab.click("Room 1")
  expect where_it_stands(tab) == upright_at("5.0") and is_dark(tab)
}

test "a drag calls off a held key, whose repeats then leave the drag alone"
    with Speaker = FakeSpeaker {} {
  tab = open_tab("/")
  tab.press("1")
  hold(tab, "right", 3)
  tab.point_at(bench, 400.0, 180.0)
  tab.pointer_down()
  tab.point_at(bench, 400.0, 600.0)
  tab.key_repeat("right")
  tab.key_up("right")
  tab.pointer_up()
  expect board(tab) == "250,600 750,600"
  tab.click("Undo")
  expect board(tab) == "250,180 750,180"
}

test "the strip and its counts follow a held key, which is heard only once it's let go"
    with Speaker = FakeSpeaker {} {
  tab = open_to_play_by_ear()
  press_all(tab, "s d")
  hold(tab, "right", 26)
  wait(1s)
  expect tally(tab, :a) == "Sounds the same" and is_dark(tab)
  expect tab.count(css(".paired")) == 2 and Speaker.play.calls.size == 1
  for _ in 0..4 { tab.key_repeat("right") }
  tab.key_up("right")
  wait(5s)
  expect Speaker.play.calls.size == 2
}

test "the keys still work once the button that had the focus is disabled" {
  tab = open_tab("/")
  tab.click("Later at A")
  expect tab.is_disabled("Later at A")
  tab.press(",")
  expect picks(tab)[0] == "All echoes"
}
