// When a spot may count its pairs, for a player who has had no help.
import random
import test_tabs { BrowserTab, css, open_tab, wait }
import ./player {
  FakeSpeaker, bench, hold, is_dark, last_sound, open_to_play_by_ear, picks, press_all, tallies,
  tally,
}
import ./rules/echoes { Echo }
import ./rules/panel { Panel }
import ./rules/synth
import ./rules/tour
import ./speaker { Speaker }

with test_tabs, Speaker = FakeSpeaker {}

test "without the strip, a count doesn't follow a drag or a held key" {
  set_time_limit(120s)
  tab = open_to_play_by_ear()
  tab.click("Both from A")
  wait(5s)
  expect tally(tab, :a) == "0 of 1 echo paired · 1 stray"
  if each(false, true) {
    hold(tab, "right", 26)
  } else {
    tab.point_at(bench, 500.0, 250.0)
    tab.pointer_down()
    tab.point_at(bench, 760.0, 250.0)
  }

  expect tab.name_of(css(".panel")) == "Panel 1: 7.6 m across, 2.5 m down, turned 90°"
  expect tally(tab, :a) == "Listen to your room to compare"
  wait(5s)
  expect tally(tab, :a) == "Listen to your room to compare"
}

const corner = tour.rooms[1]

// The corner's two panels, as they're drawn just now.
fn drawn(tab: BrowserTab) -> List<Panel?> {
  List.filled_by(2, index => {
    target = css(".panel[aria-label^='Panel {index + 1}:']")
    if tab.count(target) == 0 { return none }
    numbers = tab.name_of(target).replace(".", "").replace("°", "").words().list()
    [x, y, angle] = numbers.filter_map(word => word.to_int()) else panic("it has three numbers")
    Panel { length: 500, x: 10 * x, y: 10 * y, angle }
  })
}

// What a player has heard: the dark room from some spots, and their own as it then stood.
// `picked` has the number of each spot's echo, or 0 for all of them. `counted` has the spots that
// have had a count.
data Ears {
  sounds: Int = 0,
  dark_room: Set<Spot> = Set(),
  own: Map<Spot, List<Panel?>> = Map(),
  picked: [Int; 3] = [0, 0, 0],
  counted: Set<Spot> = Set(),
}

// The echoes that a click should give in each room, by the pick and the bench that's drawn.
fn Ears.expected(self, tab: BrowserTab, spot: Spot) -> (List<Echo>, List<Echo>) {
  (panels, pick) = (drawn(tab), @picked[Int(spot)])
  whole = corner.compare(panels.filter_map(slot => slot), spot)
  if pick == 0 { return (whole.hidden, whole.built) }
  chosen = tab.texts(css(".panel.chosen")).filter_map(number => panels[(try number.to_int()) - 1])
  own = corner.echoes_of(chosen, spot).filter(echo => whole.built.has(echo))
  (whole.hidden[pick - 1..pick], own)
}

fn Ears.listen(edit self, tab: BrowserTab) {
  if Speaker.play.calls.size > @sounds { @hear_latest(tab) }
  @note_counts(tab)
}

fn Ears.note_counts(edit self, tab: BrowserTab) {
  for index, text in tallies(tab) {
    if text.contains("paired") { @counted.add(Spot.all[index]) }
  }
}

fn Ears.hear_latest(edit self, tab: BrowserTab) {
  @sounds = Speaker.play.calls.size
  label = tab.name_of(css(".sounding"))
  for spot in Spot.all {
    room = label.strip_suffix(" from {spot.letter}") else continue
    (hidden, own) = @expected(tab, spot)
    expect last_sound() == match room {
      "Dark room" => synth.click_and_echoes(hidden)
      "Your room" => synth.click_and_echoes(own)
      else => synth.together(hidden, own)
    }

    if @picked[Int(spot)] > 0 { continue }
    if room is "Dark room" | "Together" { @dark_room.add(spot) }
    if room is "Your room" | "Together" { @own[spot] = drawn(tab) }
  }
}

fn Ears.press(edit self, tab: BrowserTab, key: Str) {
  here = ["A", "B", "C"].find_where(it => tab.texts(css(".station.current h3")) == [it])
    else panic("no spot is current")
  if key == "." and @picked[here] < 2 { @picked[here] += 1 }
  if key == "," and @picked[here] > 0 { @picked[here] -= 1 }
  tab.press(key)
}

fn Ears.tally(self, spot: Spot, panels: List<Panel?>) -> Text {
  has_count = @dark_room.has(spot) and @own.get(spot) == panels
  if @picked[Int(spot)] > 0 and not has_count { return "Listen to all echoes to compare" }
  if not @dark_room.has(spot) { return "Not heard yet" }
  if @own.get(spot) != panels { return "Listen to your room to compare" }
  count_pairs(corner.compare(panels.filter_map(slot => slot), spot))
}

// The corner has two echoes at every spot.
fn Ears.pick(self, spot: Spot) -> Text {
  pick = @picked[Int(spot)]
  if pick == 0 { return "All echoes" }
  if @counted.has(spot) { "Echo {pick} of 2" } else { "Echo {pick}" }
}

const keys: List<Str> = [
  "a", "b", "c", "d", "y", "r", "1", "2", "backspace", "escape", "ctrl+z", "ctrl+shift+z",
]

const close_keys: List<Str> = [".", ".", ".", ",", ",", "t", "t"]

test "without the strip, a spot has a count just when both rooms were heard from it as they stand" {
  set_time_limit(120s)

  // Picks make counts rare, so some games have none.
  seed = each(0..7)
  choices = if seed < 4 { keys } else { keys + close_keys }
  var rng = random.new(seed), ears = Ears {}, down: Str? = none, counts = 0
  tab = open_tab("/?room=2")
  press_all(tab, "s 1 2")
  for _ in 0..80 {
    match rng.below(20) {
      0 => {
        tab.click("Room 3")
        tab.click("Room 2")
        ears = Ears { sounds: ears.sounds }
      }
      1..=6 => if down.take() is some(key) {
        tab.key_up(key)
      } else {
        key = ["up", "down", "left", "e"][rng.below(4)]
        for step in 0..1 + rng.below(3) {
          if step == 0 { tab.key_down(key) } else { tab.key_repeat(key) }
          ears.note_counts(tab)
        }

        down = key
      }
      7..=10 => for _ in 0..8 {
        wait(400ms)
        ears.listen(tab)
      }
      else => ears.press(tab, choices[rng.below(choices.size)])
    }

    ears.listen(tab)
    panels = drawn(tab)
    expect is_dark(tab)
    expect tallies(tab) == Spot.all.map(spot => ears.tally(spot, panels))
    expect picks(tab) == Spot.all.map(spot => ears.pick(spot))
    counts += tab.count(css(".counted"))
  }

  expect counts > 0
}
