// Writes and reads the saved progress, for the page tests.
import json { Json }
import test_tabs { BrowserTab }
import ./rules/attempt { Attempt, Mark }
import ./rules/catalog
import ./rules/layout { Layout }
import ./rules/panel { Panel }
import ./rules/progress { Progress }

// A bench with the room's first panels at these places, each in centimeters across and down, and
// degrees. The rest are in the rack.
pub fn panels_at(room: Int, places: [(Int, Int, Int)]) -> Layout {
  panels = catalog.room(room).panels
  List.filled_by(panels.size, index => {
    (x, y, angle) = try places.get(index)
    some(Panel { length: panels[index].length, x, y, angle })
  })
}

// A bench with each panel on its hidden wall.
pub fn exact_copy(room: Int) -> Layout { catalog.room(room).panels.map(panel => some(panel)) }

// An Attempt can be made only by playing, so a test writes one of these.
data Saved { layout: Layout, is_lit: Bool, had_help: Bool, mark: Mark }
Saved is Json

// Saves one room's attempt, in place of all that was saved. The page hears of it as it would from
// another tab, unless `is_heard` is false.
pub fn save(
  tab: BrowserTab,
  room: Int,
  layout: Layout,
  is_lit: Bool = false,
  had_help: Bool = false,
  mark: Mark = :unmatched,
  is_heard: Bool = true,
) {
  attempt = json.encode(Saved { layout, is_lit, had_help, mark })
  save_text(tab, "\{\"attempts\": [[{room}, {attempt}]]}", is_heard: is_heard)
}

pub fn set_bench(tab: BrowserTab, room: Int, places: [(Int, Int, Int)], is_heard: Bool = true) {
  save(tab, room, panels_at(room, places), is_heard: is_heard)
}

// Only a test of a damaged or old save needs this.
pub fn save_text(tab: BrowserTab, text: Str, is_heard: Bool = true) {
  tab.store(:local, "progress", text, is_heard: is_heard)
}

pub fn has_saved(tab: BrowserTab) -> Bool { tab.stored(:local, "progress") is not none }

pub fn saved_attempt(tab: BrowserTab, room: Int) -> Attempt {
  text = tab.stored(:local, "progress") else panic("nothing is saved")
  json.decode<Progress>(text).attempt_at(room, catalog.room(room))
}
