// When a spot may count its pairs, for a player who has had no help.
import random
import test_tabs { BrowserTab, css, open_tab, wait }
import ./player { FakeSpeaker, bench, hold, is_dark, open_to_play_by_ear, press_all }
import ./rules/panel { Panel }
import ./rules/tour
import ./speaker { Speaker }

with test_tabs, Speaker = FakeSpeaker {}

test "without the strip, a count doesn't follow a drag or a held key" {
  set_time_limit(120s)
  tab = open_to_play_by_ear()
  tab.click("Both from A")
  wait(5s)
  expect tab.texts(css("#station-a .tally")) == ["0 of 1 echo paired · 1 stray"]
  if each(false, true) {
    hold(tab, "right", 26)
  } else {
    tab.point_at(bench, 500.0, 250.0)
    tab.pointer_down()
    tab.point_at(bench, 760.0, 250.0)
  }

  expect tab.name_of(css(".panel")) == "Panel 1: 7.6 m across, 2.5 m down, turned 90°"
  expect tab.texts(css("#station-a .tally")) == ["Listen to your room to compare"]
  wait(5s)
  expect tab.texts(css("#station-a .tally")) == ["Listen to your room to compare"]
}

const corner = tour.rooms[1]

// The corner's two panels, as they're drawn just now.
fn drawn(tab: BrowserTab) -> List<Panel?> {
  List.filled_by(2, index => {
    target = css(".panel[aria-label^='Panel {index + 1}:']")
    if tab.count(target) == 0 { return none }
    numbers = tab.name_of(target).replace(".", "").replace("°", "").words().list()
    [x, y, angle] = numbers.filter_map(word => word.to_int()) else panic("it has three numbers")
    Panel { length: 500, x: 10 * x, y: 10 * y, angle }
  })
}

// What a player has heard: the dark room from some spots, and their own as it then stood.
data Ears { sounds: Int = 0, dark_room: Set<Spot> = Set(), own: Map<Spot, List<Panel?>> = Map() }

fn Ears.listen(edit self, tab: BrowserTab) {
  if Speaker.play.calls.size == @sounds { return }
  @sounds = Speaker.play.calls.size
  label = tab.name_of(css(".sounding"))
  for spot in Spot.all {
    if label == "Dark room from {spot.letter}" { @dark_room.add(spot) }
    if label == "Your room from {spot.letter}" { @own[spot] = drawn(tab) }
  }
}

fn Ears.tally(self, spot: Spot, panels: List<Panel?>) -> Text {
  if not @dark_room.has(spot) { return "Not heard yet" }
  if @own.get(spot) != panels { return "Listen to your room to compare" }
  count_pairs(corner.compare(panels.filter_map(slot => slot), spot))
}

const keys: List<Str> = [
  "a", "b", "c", "d", "y", "r", "1", "2", "backspace", "escape", "ctrl+z", "ctrl+shift+z",
]

test "without the strip, a spot has a count just when both rooms were heard from it as they stand" {
  set_time_limit(120s)
  var rng = random.new(each(0..4)), ears = Ears {}, down: Str? = none, counts = 0
  tab = open_tab("/?room=2")
  press_all(tab, "s 1 2")
  for _ in 0..80 {
    match rng.below(20) {
      0 => {
        tab.click("Room 3")
        tab.click("Room 2")
        ears = Ears { sounds: ears.sounds }
      }
      1..=6 => if down.take() is some(key) {
        tab.key_up(key)
      } else {
        key = ["up", "down", "left", "e"][rng.below(4)]
        hold(tab, key, 1 + rng.below(3))
        down = key
      }
      7..=10 => for _ in 0..8 {
        wait(400ms)
        ears.listen(tab)
      }
      else => tab.press(keys[rng.below(keys.size)])
    }

    ears.listen(tab)
    panels = drawn(tab)
    expect is_dark(tab)
    expect tab.texts(css(".tally")) == Spot.all.map(spot => ears.tally(spot, panels))
    counts += tab.count(css(".counted"))
  }

  expect counts > 0
}
