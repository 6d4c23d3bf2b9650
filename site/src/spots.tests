import test_tabs { BrowserTab, css, open_tab, wait }
import ./player { FakeSpeaker, press_all, tallies }
import ./speaker { Speaker }

with test_tabs

fn read(tab: BrowserTab, selector: Str, name: Str) -> Text {
  tab.attribute(css(selector), name) else ""
}

// The time in an element's style, in milliseconds.
fn timing(tab: BrowserTab, selector: Str) -> Int {
  (_, value) = read(tab, selector, "style").cut(':')
  seconds = (value else "").cut('s').0.trim().to_float() else panic("the style has no time")
  (seconds * 1000.0).round().to_int_clamped()
}

test "the spots are in the same places on both floors" {
  tab = open_tab("/")
  for place in ["the dark room", "your room"] {
    found = ["A", "B", "C"].map(it => tab.attribute("Spot {it} in {place}", "transform") else "")
    expect found == ["translate(340 260)", "translate(420 460)", "translate(580 320)"]
  }
}

test "the ring and the strip's sweep keep time with the echoes" {
  tab = open_tab("/")
  tab.click("Dark room from C")

  // Slowed sound goes 4 m and back in 933 ms, and 1.8 m and back in 420.
  expect read(tab, ".ring", "r") == "400" and timing(tab, ".ring") == 933
  expect read(tab, ".sweep", "width") == "400" and timing(tab, ".sweep") == 933
  expect timing(tab, ".tick") == 420
}

test "a path meets its panel square on, and flashes there as its echo is heard" {
  tab = open_tab("/")
  press_all(tab, "1" + " e".repeat(6))
  tab.click("Your room from B")
  wait(100ms)

  // The panel runs from (283, 55) to (717, 305), which is 283 cm from B.
  expect (read(tab, ".path", "x2"), read(tab, ".path", "y2")) == ("141", "-245")
  expect timing(tab, ".flash") == 660
}

test "without help, a click in the dark room adds one ring to the page, and nothing else"
    with Speaker = FakeSpeaker {} {
  tab = open_tab("/?room=8")
  tab.click("Echo strip")
  outside = tab.count(css("main *")) - tab.count(css("#dark-room *"))
  tab.click("Dark room from A")
  words = tab.screen()
  expect tallies(tab) == ["Listen to your room to compare", "Not heard yet", "Not heard yet"]

  // The echoes are at 1.2, 2.0, 3.4, 4.1 and 4.9 m, and the click lasts 1654 ms.
  for _ in 0..16 {
    parts = [".grid", ".grid line", ".spot", ".spot *", "g:has(> .ring)", ".ring"]
    counts = parts.map(part => tab.count(css("#dark-room {part}")))
    expect counts == [1, 19, 3, 12, 1, 1] and tab.count(css("#dark-room *")) == counts.sum()
    expect read(tab, ".ring", "r") == "709"
    expect tab.count(css("main *")) == outside + counts.sum() and tab.screen() == words
    wait(100ms)
  }
}
