// Plays the first room in two tabs, against a model that knows only what's on their screens.
import random
import test_tabs { BrowserTab, css, open_tab }
import ./player { FakeSpeaker }
import ./rules/attempt { Attempt }
import ./rules/tour
import ./saves { has_saved, panels_at, save, saved_attempt }
import ./speaker { Speaker }

type Move = toward | away | undo | redo | listen | strip | hint | start_over | reload

// A move that's listed twice is twice as likely.
const moves: List<Move> = Move.all + [:toward, :toward, :strip]

data Model { is_lit: Bool = false, has_seen_help: Bool = false, best: Text = "" }

// The hidden wall is upright at 7.6 m, and no move turns the panel or slides it up or down.
fn is_match(tab: BrowserTab) -> Bool {
  label = tab.name_of(css(".panel"))
  any tenths in 3..=9 { label.starts_with("Panel 1: 7.{tenths} m across") }
}

fn Model.look(edit self, tabs: [BrowserTab]) {
  if not @is_lit and is_match(tabs[0]) {
    @is_lit = true
    if @best != ", matched by ear" {
      @best = if @has_seen_help { ", matched" } else { ", matched by ear" }
    }
  }

  for tab in tabs {
    if not @is_lit and tab.count(css(".tick.hidden, .paired, .hint")) > 0 { @has_seen_help = true }
    expect tab.count(css(".lit")) == Int(@is_lit)
    expect tab.name_of(css("nav [aria-current]")) == "Room 1{@best}"
    if is_match(tab) {
      expect tab.has_text(css(".headline"), "by ear alone") == not @has_seen_help
    }
  }
}

// Stands the panel one press short of a match. That would take 41 presses, so it's written into
// what's saved, where the rest of the attempt is left as the page had it.
fn set_up(tab: BrowserTab) {
  left = if has_saved(tab) { saved_attempt(tab, 1) } else { Attempt(tour.rooms[0]) }
  expect left.layout == [none]
  layout = panels_at(1, [(720, 250, 90)])
  save(tab, 1, layout, is_lit: left.is_lit, had_help: left.had_help, mark: left.mark)
}

fn make(tab: BrowserTab, move: Move) {
  if move is :toward | :away { tab.press("1") }
  match move {
    :toward => tab.press("right")
    :away => tab.press("left")
    :undo => tab.press("ctrl+z")
    :redo => tab.press("ctrl+shift+z")
    :listen => tab.press("d")
    :strip => tab.press("s")
    :hint => tab.press("h")
    :reload => tab.reload()
    :start_over => {
      tab.click("Start over")
      tab.click("Clear the bench")
      set_up(tab)
    }
  }
}

// Opening the tabs is the slow part, so this plays a few long games and not many short ones.
test "a room is lit just when it's been matched, and by ear just when no help was seen"
    with test_tabs, Speaker = FakeSpeaker {} {
  set_time_limit(120s)
  var rng = random.new(each(0..6)), model = Model {}
  tabs = [open_tab("/?room=1"), open_tab("/?room=1")]
  set_up(tabs[0])
  for _ in 0..60 {
    move = moves[rng.below(moves.size)]
    make(tabs[rng.below(2)], move)
    if move == :start_over { model = Model { best: model.best } }
    model.look(tabs)
  }
}
