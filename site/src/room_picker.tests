import test_tabs { BrowserTab, css, open_blank_tab, open_tab, wait }
import ./player { FakeSpeaker, drag, open_with_upright_panel, title }
import ./saves { panels_at, save }
import ./speaker { Speaker }

with test_tabs

fn open_matched() -> BrowserTab {
  tab = open_with_upright_panel()
  tab.click("Dark room from A")
  drag(tab, (620.0, 200.0), (760.0, 200.0))
  tab
}

test "a match leads on to the next room, which is dark and unheard" {
  tab = open_matched()
  tab.click("Next room")
  expect title(tab) == "2. The corner" and tab.address() == "/?room=2"
  expect tab.count(css(".lit, .tick, .panel")) == 0 and not tab.is_visible("Next room")
  expect tab.is_visible("Room 1, matched") and tab.is_disabled("Undo")
  tab.visit("/")
  expect title(tab) == "2. The corner"
}

test "leaving a room stops its sound" with Speaker = FakeSpeaker {} {
  tab = open_tab("/")
  tab.click("Repeat")
  tab.click("Room 2")
  wait(10s)
  expect Speaker.play.calls.size == 1 and Speaker.hush.calls.size == 1
  expect not tab.is_checked("Repeat") and tab.count(css(".ring")) == 0
}

test "starting over asks first, darkens the room and keeps the match" {
  tab = open_matched()
  tab.click("Start over")
  tab.press("escape")
  expect tab.count(css(".lit")) == 1
  tab.click("Start over")
  tab.click("Clear the bench")
  expect tab.count(css(".lit, .tick, .panel")) == 0 and tab.is_disabled("Undo")
  expect tab.is_visible("Room 1, matched")
}

test "a random room has an address that opens it for a friend" {
  tab = open_tab("/")
  tab.click("A random room")
  expect title(tab) != "1. One wall"
  expect title(open_tab(tab.address(), browser: "friend")) == title(tab)
}

test "an address with no such room opens the first" {
  expect title(open_tab("/?room={each("0", "1000", "-3", "two", "")}")) == "1. One wall"
}

test "the last room leads on to the first" {
  tab = open_blank_tab()
  save(tab, 999, panels_at(999, []), is_lit: true, mark: :matched)
  tab.visit("/?room=999")
  tab.click("Next room")
  expect title(tab) == "1. One wall"
}
