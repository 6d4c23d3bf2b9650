// Steps that the page tests share.
import test_tabs { BrowserTab, css, open_blank_tab, open_tab }
import ./rules/ears { clicks_in }
import ./rules/room { Spot }
import ./rules/synth { Sound }
import ./speaker { Speaker }

pub const bench = css("#bench")

// Drags from one place on the workbench to another, in centimeters.
pub fn drag(tab: BrowserTab, from: (F64, F64), to: (F64, F64)) {
  tab.point_at(bench, from.0, from.1)
  tab.pointer_down()
  tab.point_at(bench, to.0, to.1)
  tab.pointer_up()
}

// The ends of each line that matches, as "x1,y1 x2,y2".
pub fn line_at(tab: BrowserTab, selector: Str) -> Text {
  ends = ["x1", "y1", "x2", "y2"].map(name => tab.attribute(css(selector), name) else "?")
  "{ends[0]},{ends[1]} {ends[2]},{ends[3]}"
}

pub fn board(tab: BrowserTab) -> Text { line_at(tab, ".board") }

pub fn title(tab: BrowserTab) -> Text { tab.texts(css(".headline h2")).join("") }

// Stands in for the browser's sound, so that a test can read back what was played.
pub data FakeSpeaker { works: Bool = true }

pub FakeSpeaker is Speaker {
  fn play(self, _sound: Sound) -> Bool { @works }
  fn hush(self) {}
}

pub fn open_with_panel_out() -> BrowserTab {
  tab = open_tab("/")
  tab.click("Panel 1")
  tab
}

// Opens the first room with its panel upright, 1.4 m short of the hidden wall.
pub fn open_with_upright_panel() -> BrowserTab {
  tab = open_with_panel_out()
  drag(tab, (750.0, 180.0), (500.0, 600.0))
  drag(tab, (500.0, 100.0), (620.0, 200.0))
  tab
}

pub fn press_all(tab: BrowserTab, keys: Str) {
  for key in keys.words() { tab.press(key) }
}

// Keeps a key down for this many steps, and doesn't let go.
pub fn hold(tab: BrowserTab, key: Str, steps: Int) {
  tab.key_down(key)
  for _ in 1..steps { tab.key_repeat(key) }
}

// Opens the first room with the strip off, and its panel upright at 5.0 m across and 2.5 m down. It
// would match anywhere from 7.3 m to 7.9 m across.
pub fn open_to_play_by_ear() -> BrowserTab {
  tab = open_tab("/")
  press_all(tab, "s 1" + " e".repeat(18))
  tab
}

pub fn is_dark(tab: BrowserTab) -> Bool { tab.count(css(".lit, .hidden-wall")) == 0 }

pub fn open_without_strip(room: Int) -> BrowserTab {
  tab = open_tab("/?room={room}")
  tab.press("s")
  tab
}

pub fn open_at_size(width: Int, height: Int, room: Int = 1, has_touch: Bool = false) -> BrowserTab {
  tab = open_blank_tab()
  if has_touch { tab.add_touch_screen() }
  tab.resize(width, height)
  tab.visit("/?room={room}")
  tab
}

pub fn open_on_phone(width: Int, height: Int, room: Int = 1) -> BrowserTab {
  open_at_size(width, height, room: room, has_touch: true)
}

pub fn last_sound() -> Sound {
  calls = Speaker.play.calls
  calls[calls.size - 1].args.sound
}

// A sound's echoes, as their delays in milliseconds and how far right they were.
fn echoes_in(sound: Sound) -> List<(Int, Int)> {
  clicks_in(sound)[1..].map(it => (it.ms, it.percent_right))
}

pub fn played() -> List<List<(Int, Int)>> {
  Speaker.play.calls.map(call => echoes_in(call.args.sound))
}

pub fn last_played() -> List<(Int, Int)> { echoes_in(last_sound()) }

pub fn picks(tab: BrowserTab) -> List<Text> { tab.texts(css(".pick")) }

pub fn tallies(tab: BrowserTab) -> List<Text> { tab.texts(css(".tally")) }

pub fn tally(tab: BrowserTab, spot: Spot) -> Text { tallies(tab)[Int(spot)] }
