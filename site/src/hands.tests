// Works the keys at random in the first room, against a model of when a panel is set down.
import random { Rng }
import test_tabs { BrowserTab, css, open_tab }
import ./player { FakeSpeaker, is_dark }
import ./rules/tour
import ./saves { save, saved_attempt }
import ./speaker { Speaker }
import ./words { meters }

with test_tabs, Speaker = FakeSpeaker {}

const first_room = tour.rooms[0]

table MoveKey | key: Str | dx: Int | dy: Int | degrees: Int {
  left        | "left"   | -10     | 0       | 0
  right       | "right"  | 10      | 0       | 0
  up          | "up"     | 0       | -10     | 0
  down        | "down"   | 0       | 10      | 0
  q           | "q"      | 0       | 0       | -5
  e           | "e"      | 0       | 0       | 5
}

// What a player might do with their other hand. Only listening lets a move go on.
type Aside = listen | escape | leave_window | undo | turn_button | rack

// `moving` has the keys that are down and haven't been called off.
data Model {
  drawn: Panel,
  standing: Panel,
  earlier: List<Panel> = [],
  down: Set<MoveKey> = Set(),
  moving: Set<MoveKey> = Set(),
  is_lit: Bool = false,
  has_passed_match: Bool = false,
}

fn Model.set_down(edit self) {
  if @drawn != @standing { @earlier.push(@standing) }
  @standing = @drawn
  if first_room.accepts([@standing]) { @is_lit = true }
}

fn Model.step(edit self, key: MoveKey) {
  if not @moving.has(key) { return }
  if not @is_lit and first_room.accepts([@drawn]) { @has_passed_match = true }
  @drawn = Panel.near(500, @drawn.x + key.dx, @drawn.y + key.dy, @drawn.angle + key.degrees)
}

fn Model.press(edit self, tab: BrowserTab, key: MoveKey) {
  tab.key_down(key.key)
  @down.add(key)
  @moving.add(key)
  @step(key)
}

fn Model.release(edit self, tab: BrowserTab, key: MoveKey) {
  tab.key_up(key.key)
  @down.swap_remove(key)
  if not @moving.has(key) { return }
  @moving.swap_remove(key)
  if @moving.is_empty() { @set_down() }
}

fn Model.put_in(edit self, tab: BrowserTab, aside: Aside) {
  if aside != :listen {
    @moving.clear()
    @drawn = @standing
  }

  match aside {
    :listen => tab.press("y")
    :escape => tab.press("escape")
    :leave_window => {
      tab.hide()
      tab.show()
    }
    :undo => {
      tab.press("ctrl+z")
      @standing = @earlier.pop() else @standing
      @drawn = @standing
    }
    :turn_button => {
      tab.click("Turn left")
      @drawn = @standing.turned(-5)
      @set_down()
    }
    :rack => tab.press("1")
  }
}

fn Model.check(self, tab: BrowserTab) {
  (across, down) = (meters(@drawn.x), meters(@drawn.y))
  expect tab.name_of(css(".panel"))
    == "Panel 1: {across} across, {down} down, turned {@drawn.angle}°"
  expect is_dark(tab) == not @is_lit
  saved = saved_attempt(tab, 1)
  expect saved.layout == [some(@standing)] and (saved.mark != :unmatched) == @is_lit
}

// Each game begins just short of a match, which is from 7.3 m to 7.9 m across and 80° to 100°.
fn play_game(tab: BrowserTab, edit rng: Rng) -> Model {
  (x, angle) = [(720, 90), (800, 90), (760, 75), (760, 105)][rng.below(4)]
  start = Panel { length: 500, x, y: 350, angle }
  expect not first_room.accepts([start])
  save(tab, 1, [some(start)])
  tab.press("1")

  // A game keeps to three keys, so that they often overlap.
  var model = Model { drawn: start, standing: start }, keys: List<MoveKey> = MoveKey.all
  rng.shuffle(edit keys)
  for _ in 0..16 {
    key = keys[rng.below(3)]
    if rng.below(6) == 0 {
      model.put_in(tab, Aside.all[rng.below(Aside.all.size)])
    } else if not model.down.has(key) {
      model.press(tab, key)
    } else if rng.below(3) > 0 {
      model.release(tab, key)
    } else {
      for _ in 0..=rng.below(9) {
        tab.key_repeat(key.key)
        model.step(key)
      }
    }

    model.check(tab)
  }

  for key in copy model.down {
    model.release(tab, key)
    model.check(tab)
  }

  model
}

test "however keys are held, only a panel that's been set down is saved, judged or undone" {
  set_time_limit(120s)
  var rng = random.new(each(0..3))
  tab = open_tab("/?room=1")
  games = List.filled_by(20, _ => play_game(tab, edit rng))
  expect games.any(it => it.is_lit) and games.any(it => it.has_passed_match and not it.is_lit)
}
