// Plays the first room in two tabs, against a model that knows only what's on their screens.
import json
import random
import test_tabs { BrowserTab, css, open_blank_tab, open_tab }
import ./player { FakeSpeaker, press_all }
import ./rules/attempt { Attempt, Layout }
import ./rules/panel { Panel }
import ./rules/tour
import ./saves { exact_copy, has_saved, panels_at, save, save_text, saved_attempt, set_bench }
import ./speaker { Speaker }

type Move = toward | away | undo | redo | listen | strip | hint | start_over | reload

// A move that's listed twice is twice as likely.
const moves: List<Move> = Move.all + [:toward, :toward, :strip]

data Model { is_lit: Bool = false, has_seen_help: Bool = false, best: Text = "" }

// The hidden wall is upright at 7.6 m, and no move turns the panel or slides it up or down.
fn is_match(tab: BrowserTab) -> Bool {
  label = tab.name_of(css(".panel"))
  any tenths in 3..=9 { label.starts_with("Panel 1: 7.{tenths} m across") }
}

fn Model.look(edit self, tabs: [BrowserTab]) {
  if not @is_lit and is_match(tabs[0]) {
    @is_lit = true
    if @best != ", matched by ear" {
      @best = if @has_seen_help { ", matched" } else { ", matched by ear" }
    }
  }

  for tab in tabs {
    if not @is_lit and tab.count(css(".tick.hidden, .paired, .hint")) > 0 { @has_seen_help = true }
    expect tab.count(css(".lit")) == Int(@is_lit)
    expect tab.name_of(css("nav [aria-current]")) == "Room 1{@best}"
    if is_match(tab) {
      expect tab.has_text(css(".headline"), "by ear alone") == not @has_seen_help
    }
  }
}

// Stands the panel one press short of a match. That would take 41 presses, so it's written into
// what's saved, where the rest of the attempt is left as the page had it.
fn set_up(tab: BrowserTab) {
  left = if has_saved(tab) { saved_attempt(tab, 1) } else { Attempt(tour.rooms[0]) }
  expect left.layout == [none]
  layout = panels_at(1, [(720, 250, 90)])
  save(tab, 1, layout, is_lit: left.is_lit, had_help: left.had_help, mark: left.mark)
}

fn make(tab: BrowserTab, move: Move) {
  if move is :toward | :away { tab.press("1") }
  match move {
    :toward => tab.press("right")
    :away => tab.press("left")
    :undo => tab.press("ctrl+z")
    :redo => tab.press("ctrl+shift+z")
    :listen => tab.press("d")
    :strip => tab.press("s")
    :hint => tab.press("h")
    :reload => tab.reload()
    :start_over => {
      tab.click("Start over")
      tab.click("Clear the bench")
      set_up(tab)
    }
  }
}

// Opening the tabs is the slow part, so this plays a few long games and not many short ones.
test "a room is lit just when it's been matched, and by ear just when no help was seen"
    with test_tabs, Speaker = FakeSpeaker {} {
  set_time_limit(120s)
  var rng = random.new(each(0..6)), model = Model {}
  tabs = [open_tab("/?room=1"), open_tab("/?room=1")]
  set_up(tabs[0])
  for _ in 0..60 {
    move = moves[rng.below(moves.size)]
    make(tabs[rng.below(2)], move)
    if move == :start_over { model = Model { best: model.best } }
    model.look(tabs)
  }
}

test "a tab that slept while another stood a panel leaves that panel standing"
    with test_tabs, Speaker = FakeSpeaker {} {
  tab = open_tab("/?room=2")
  tab.press("1")
  set_bench(tab, 2, [(500, 180, 0), (470, 100, 0)], is_heard: false)
  tab.press(each("up", "ctrl+z"))
  expect tab.count("Panel 2: 4.7 m across, 1.0 m down, turned 0°") == 1
}

const askew = tour.rooms[4]

test "in a tab that slept, a move changes only its own panel, and Undo and Redo change none"
    with test_tabs, Speaker = FakeSpeaker {} {
  var rng = random.new(each(0..4))
  key = each("up", "e", "backspace", "ctrl+z", "ctrl+shift+z")
  moved = rng.below(4)
  tab = open_tab("/?room=5")
  press_all(tab, "{rng.below(4) + 1} {moved + 1} down down ctrl+z")

  var theirs: Layout = []
  for panel in askew.panels {
    placed = Panel.near(panel.length, rng.below(1000), rng.below(700), rng.below(180))
    theirs.push(if rng.below(4) > 0 { placed } else { none })
  }

  save(tab, 5, theirs, is_heard: false)
  tab.press(key)

  var expected = copy theirs
  (length, y) = (askew.panels[moved].length, 190 - 30 * moved)
  match key {
    "up" => expected[moved] = Panel.near(length, 500, y - 10, 0)
    "e" => expected[moved] = Panel.near(length, 500, y, 5)
    "backspace" => expected[moved] = none
    else => {}
  }

  expect saved_attempt(tab, 5).layout == expected
}

type Part = panel | panel_field | layout | is_lit | had_help | mark | attempt

test "damage to what's saved costs only the part that's damaged"
    with test_tabs, Speaker = FakeSpeaker {} {
  part = each(Part.all)
  (junk, seed) = each(("-7", 0), (`"later"`, 1), (`{"x": []}`, 2))
  var rng = random.new(10 * Int(part) + seed)
  (hurt, hurt_panel) = ([2, 4, 5][rng.below(3)], rng.below(2))

  // Each of these rooms has been matched with help, by a copy of it.
  var entries = List<Text>()
  for number in [2, 4, 5] {
    var panels = tour.rooms[number - 1].panels.map(it => json.encode(it))
    is_hurt = number == hurt
    if is_hurt and part == :panel { panels[hurt_panel] = junk }
    if is_hurt and part == :panel_field {
      name = ["length", "x", "y", "angle"][rng.below(4)]
      panels[hurt_panel] = panels[hurt_panel].replace("\"{name}\":", "\"{name}\":{junk},\"was\":")
    }

    fields = [
      (Part.layout, "[{panels.join(",")}]"),
      (Part.is_lit, "true"),
      (Part.had_help, "true"),
      (Part.mark, `"matched"`),
    ].map(
      ((field, value)) => "\"{field.name}\":{if is_hurt and part == field { junk } else { value }}"
    )
    attempt = if is_hurt and part == :attempt { junk } else { "\{{fields.join(",")}}" }
    entries.push("[{number},{attempt}]")
  }

  tab = open_blank_tab()
  save_text(tab, `{"attempts": [` + entries.join(",") + `]}`)
  tab.visit("/?room=1")
  tab.press("1")
  for number in [2, 4, 5] {
    lost = if number == hurt { some(part) } else { none }
    var bench = exact_copy(number)
    if lost is some(:panel | :panel_field) { bench[hurt_panel] = none }
    if lost is some(:layout | :attempt) { bench.fill(none) }
    kept = saved_attempt(tab, number)
    expect kept.layout == bench
    expect (kept.mark == :matched) == (lost is not some(:mark | :attempt))

    // A room whose bench is gone starts over. Damage never clears the help from any other.
    expect kept.is_lit == (lost is not some(:is_lit | :layout | :attempt))
    expect kept.had_help == (lost is not some(:layout | :attempt))
  }
}
