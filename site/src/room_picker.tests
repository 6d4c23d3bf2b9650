import test_tabs { BrowserTab, css, open_blank_tab, open_tab, wait }
import ./player { FakeSpeaker, drag, line_at, open_with_upright_panel }
import ./saves { panels_at, save, save_text, set_bench }
import ./speaker { Speaker }

with test_tabs

fn title(tab: BrowserTab) -> Text { tab.texts(css(".headline h2")).join("") }

fn open_matched() -> BrowserTab {
  tab = open_with_upright_panel()
  tab.click("Dark room from A")
  drag(tab, (620.0, 200.0), (760.0, 200.0))
  tab
}

test "a match leads on to the next room, which is dark and unheard" {
  tab = open_matched()
  tab.click("Next room")
  expect title(tab) == "2. The corner" and tab.address() == "/?room=2"
  expect tab.count(css(".lit, .tick, .panel")) == 0 and not tab.is_visible("Next room")
  expect tab.is_visible("Room 1, matched") and tab.is_disabled("Undo")
  tab.visit("/")
  expect title(tab) == "2. The corner"
}

test "each room keeps its own bench" {
  tab = open_tab("/?room=6")
  expect tab.texts(css(".rack button")) == ["1 · 6 m", "2 · 6 m", "3 · 5 m", "4 · 2 m"]
  tab.click("Panel 4")
  tab.click("Room 1")
  expect tab.count(css(".panel")) == 0 and tab.is_disabled("Put away")
  tab.click("Room 6")
  expect line_at(tab, ".board") == "400,90 600,90"
}

test "leaving a room stops its sound" with Speaker = FakeSpeaker {} {
  tab = open_tab("/")
  tab.click("Repeat")
  tab.click("Room 2")
  wait(10s)
  expect Speaker.play.calls.size == 1 and Speaker.hush.calls.size == 1
  expect not tab.is_checked("Repeat") and tab.count(css(".ring")) == 0
}

test "starting over asks first, darkens the room and keeps the match" {
  tab = open_matched()
  tab.click("Start over")
  tab.press("escape")
  expect tab.count(css(".lit")) == 1
  tab.click("Start over")
  tab.click("Clear the bench")
  expect tab.count(css(".lit, .tick, .panel")) == 0 and tab.is_disabled("Undo")
  expect tab.is_visible("Room 1, matched")
}

test "a random room has an address that opens it for a friend" {
  tab = open_tab("/")
  tab.click("A random room")
  expect title(tab) != "1. One wall"
  expect title(open_tab(tab.address(), browser: "friend")) == title(tab)
}

test "an address with no such room opens the first" {
  expect title(open_tab("/?room={each("0", "1000", "-3", "two", "")}")) == "1. One wall"
}

test "a saved attempt that doesn't fit its room is set aside" {
  layout = each(
    `[null, null]`,
    `[{"length": 200, "x": 500, "y": 100, "angle": 0}]`,
    `[{"length": 500, "x": 5000, "y": 100, "angle": 0}]`,
  )
  tab = open_blank_tab()
  save_text(tab, `{"attempts": [[1, {"layout": ` + layout + `}]]}`)
  tab.visit("/")
  expect tab.count(css(".rack button")) == 1 and tab.count(css(".panel")) == 0
  set_bench(tab, 1, [(500, 100, 0)])
  expect line_at(tab, ".board") == "250,100 750,100"
}

// Its last panel is 40 cm too far down the floor.
const saved_in_room_12 = """
  \{"attempts": [[12, \{"had_help": true, "is_lit": false, "mark": "unmatched", "layout": [
    \{"length": 300, "x": 790, "y": 280, "angle": 60},
    \{"length": 300, "x": 760, "y": 570, "angle": 145},
    \{"length": 300, "x": 320, "y": 530, "angle": 40},
    \{"length": 300, "x": 60, "y": 310, "angle": 85},
    \{"length": 300, "x": 450, "y": 180, "angle": 5}
  ]}]]}
  """

test "a bench that was saved in a grown room can be finished later" {
  tab = open_blank_tab()
  save_text(tab, saved_in_room_12)
  tab.visit("/?room=12")
  expect title(tab) == "12. The hollow pantry"
  expect tab.count(css(".panel")) == 5 and tab.count(css(".lit")) == 0
  tab.press("5")
  tab.press("up")
  expect tab.is_visible("Room 12, matched")
  expect line_at(tab, ".hidden-wall[x1='301']") == "301,127 599,153"
}

test "a tab that slept through a match doesn't take it back with its next move" {
  tab = open_tab("/")
  tab.click("Panel 1")
  save(tab, 1, [none], had_help: true, mark: :matched, is_heard: false)
  tab.click("Turn right")
  expect tab.is_visible("Room 1, matched") and line_at(tab, ".board") == "251,158 749,202"
}

test "the last room leads on to the first" {
  tab = open_blank_tab()
  save(tab, 999, panels_at(999, []), is_lit: true, mark: :matched)
  tab.visit("/?room=999")
  tab.click("Next room")
  expect title(tab) == "1. One wall"
}

test "a room whose saved bench is set aside keeps its mark" with Speaker = FakeSpeaker {} {
  tab = open_blank_tab()
  save(tab, 1, [none, none], mark: :matched_by_ear)
  tab.visit("/?room=1")
  tab.click("Panel 1")
  expect tab.name_of(css("nav [aria-current]")) == "Room 1, matched by ear"
}

test "a saved panel that's off the floor doesn't cost another room its match"
    with Speaker = FakeSpeaker {} {
  matched = `[1, {"layout": [null], "mark": "matched_by_ear"}]`
  damaged = `[2, {"layout": [{"length": 500, "x": 5000, "y": 180, "angle": 0}, null]}]`
  tab = open_blank_tab()
  save_text(tab, `{"attempts": [` + matched + ", " + damaged + `]}`)
  tab.visit("/?room=3")
  tab.press("1")
  tab.reload()
  expect tab.is_visible("Room 1, matched by ear")
}
