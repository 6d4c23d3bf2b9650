// What's saved, and what becomes of it in other tabs, in old saves and after damage.
import json
import random
import test_tabs { css, open_blank_tab, open_tab }
import ./player { FakeSpeaker, board, line_at, open_with_panel_out, press_all, title }
import ./rules/layout { Layout }
import ./rules/panel { Panel }
import ./rules/tour
import ./saves { exact_copy, save, save_text, saved_attempt, set_bench }
import ./speaker { Speaker }

with test_tabs

test "each room keeps its own bench" {
  tab = open_tab("/?room=6")
  expect tab.texts(css(".rack button")) == ["1 · 6 m", "2 · 6 m", "3 · 5 m", "4 · 2 m"]
  tab.click("Panel 4")
  tab.click("Room 1")
  expect tab.count(css(".panel")) == 0 and tab.is_disabled("Put away")
  tab.click("Room 6")
  expect board(tab) == "400,90 600,90"
}

test "the bench outlasts a reload, and Undo can't take back another tab's move" {
  tab = open_with_panel_out()
  other = open_tab("/")
  other.click("Panel 1")
  other.click("Turn right")
  expect board(tab) == "251,158 749,202" and tab.is_disabled("Undo")
  tab.reload()
  expect board(tab) == "251,158 749,202"
}

test "the bench still works when nothing can be saved" {
  tab = open_tab("/")
  tab.set_storage_full(true)
  tab.click("Panel 1")
  tab.click("Turn right")
  expect board(tab) == "251,158 749,202"
}

// Its last panel is 40 cm too far down the floor.
const saved_in_room_12 = """
  \{"attempts": [[12, \{"had_help": true, "is_lit": false, "mark": "unmatched", "layout": [
    \{"length": 300, "x": 790, "y": 280, "angle": 60},
    \{"length": 300, "x": 760, "y": 570, "angle": 145},
    \{"length": 300, "x": 320, "y": 530, "angle": 40},
    \{"length": 300, "x": 60, "y": 310, "angle": 85},
    \{"length": 300, "x": 450, "y": 180, "angle": 5}
  ]}]]}
  """

test "a bench that was saved in a grown room can be finished later" {
  tab = open_blank_tab()
  save_text(tab, saved_in_room_12)
  tab.visit("/?room=12")
  expect title(tab) == "12. The hollow pantry"
  expect tab.count(css(".panel")) == 5 and tab.count(css(".lit")) == 0
  tab.press("5")
  tab.press("up")
  expect tab.is_visible("Room 12, matched")
  expect line_at(tab, ".hidden-wall[x1='301']") == "301,127 599,153"
}

test "a tab that slept while another stood a panel leaves that panel standing"
    with Speaker = FakeSpeaker {} {
  tab = open_tab("/?room=2")
  tab.press("1")
  set_bench(tab, 2, [(500, 180, 0), (470, 100, 0)], is_heard: false)
  tab.press(each("up", "ctrl+z"))
  expect tab.count("Panel 2: 4.7 m across, 1.0 m down, turned 0°") == 1
}

test "a tab that slept through a match doesn't take it back with its next move" {
  tab = open_tab("/")
  tab.click("Panel 1")
  save(tab, 1, [none], had_help: true, mark: :matched, is_heard: false)
  tab.click("Turn right")
  expect tab.is_visible("Room 1, matched") and board(tab) == "251,158 749,202"
}

const askew = tour.rooms[4]

test "in a tab that slept, a move changes only its own panel, and Undo and Redo change none"
    with Speaker = FakeSpeaker {} {
  var rng = random.new(each(0..4))
  key = each("up", "e", "backspace", "ctrl+z", "ctrl+shift+z")
  moved = rng.below(4)
  tab = open_tab("/?room=5")
  press_all(tab, "{rng.below(4) + 1} {moved + 1} down down ctrl+z")

  var theirs: Layout = []
  for panel in askew.panels {
    placed = Panel.near(panel.length, rng.below(1000), rng.below(700), rng.below(180))
    theirs.push(if rng.below(4) > 0 { placed } else { none })
  }

  save(tab, 5, theirs, is_heard: false)
  tab.press(key)

  var expected = copy theirs
  (length, y) = (askew.panels[moved].length, 190 - 30 * moved)
  match key {
    "up" => expected[moved] = Panel.near(length, 500, y - 10, 0)
    "e" => expected[moved] = Panel.near(length, 500, y, 5)
    "backspace" => expected[moved] = none
    else => {}
  }

  expect saved_attempt(tab, 5).layout == expected
}

test "a saved attempt that doesn't fit its room is set aside" {
  layout = each(
    `[null, null]`,
    `[{"length": 200, "x": 500, "y": 100, "angle": 0}]`,
    `[{"length": 500, "x": 5000, "y": 100, "angle": 0}]`,
  )
  tab = open_blank_tab()
  save_text(tab, `{"attempts": [[1, {"layout": ` + layout + `}]]}`)
  tab.visit("/")
  expect tab.count(css(".rack button")) == 1 and tab.count(css(".panel")) == 0
  set_bench(tab, 1, [(500, 100, 0)])
  expect board(tab) == "250,100 750,100"
}

test "a room whose saved bench is set aside keeps its mark" with Speaker = FakeSpeaker {} {
  tab = open_blank_tab()
  save(tab, 1, [none, none], mark: :matched_by_ear)
  tab.visit("/?room=1")
  tab.click("Panel 1")
  expect tab.name_of(css("nav [aria-current]")) == "Room 1, matched by ear"
}

test "a saved panel that's off the floor doesn't cost another room its match"
    with Speaker = FakeSpeaker {} {
  matched = `[1, {"layout": [null], "mark": "matched_by_ear"}]`
  damaged = `[2, {"layout": [{"length": 500, "x": 5000, "y": 180, "angle": 0}, null]}]`
  tab = open_blank_tab()
  save_text(tab, `{"attempts": [` + matched + ", " + damaged + `]}`)
  tab.visit("/?room=3")
  tab.press("1")
  tab.reload()
  expect tab.is_visible("Room 1, matched by ear")
}

type Part = panel | panel_field | layout | is_lit | had_help | mark | attempt

test "damage to what's saved costs only the part that's damaged" with Speaker = FakeSpeaker {} {
  part = each(Part.all)
  (junk, seed) = each(("-7", 0), (`"later"`, 1), (`{"x": []}`, 2))
  var rng = random.new(10 * Int(part) + seed)
  (hurt, hurt_panel) = ([2, 4, 5][rng.below(3)], rng.below(2))

  // Each of these rooms has been matched with help, by a copy of it.
  var entries = List<Text>()
  for number in [2, 4, 5] {
    var panels = tour.rooms[number - 1].panels.map(it => json.encode(it))
    is_hurt = number == hurt
    if is_hurt and part == :panel { panels[hurt_panel] = junk }
    if is_hurt and part == :panel_field {
      name = ["length", "x", "y", "angle"][rng.below(4)]
      panels[hurt_panel] = panels[hurt_panel].replace("\"{name}\":", "\"{name}\":{junk},\"was\":")
    }

    fields = [
      (Part.layout, "[{panels.join(",")}]"),
      (Part.is_lit, "true"),
      (Part.had_help, "true"),
      (Part.mark, `"matched"`),
    ].map(
      ((field, value)) => "\"{field.name}\":{if is_hurt and part == field { junk } else { value }}"
    )
    attempt = if is_hurt and part == :attempt { junk } else { "\{{fields.join(",")}}" }
    entries.push("[{number},{attempt}]")
  }

  tab = open_blank_tab()
  save_text(tab, `{"attempts": [` + entries.join(",") + `]}`)
  tab.visit("/?room=1")
  tab.press("1")
  for number in [2, 4, 5] {
    lost = if number == hurt { some(part) } else { none }
    var bench = exact_copy(number)
    if lost is some(:panel | :panel_field) { bench[hurt_panel] = none }
    if lost is some(:layout | :attempt) { bench.fill(none) }
    kept = saved_attempt(tab, number)
    expect kept.layout == bench
    expect (kept.mark == :matched) == (lost is not some(:mark | :attempt))

    // A room whose bench is gone starts over. Damage never clears the help from any other.
    expect kept.is_lit == (lost is not some(:is_lit | :layout | :attempt))
    expect kept.had_help == (lost is not some(:layout | :attempt))
  }
}
