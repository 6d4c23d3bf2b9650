// Which panel the player has chosen or is holding, and what they can do with it.
import page
import ./floor
import ./game
import ./listening
import ./rules/attempt { Layout }
import ./rules/grip { Grip, Handle }
import ./rules/panel { Panel }

pub var chosen: Int? = none

// A drag changes nothing that's saved until it's let go.
var held: Grip? = none
var holding_pointer = 0
var was_dragged = false

pub live dragged = if @held is some(held) and held.has_moved { some(held) } else { none }
pub live chosen_panel = chosen_in(game.current.layout)

// The bench as it would be if the player let go now.
pub live layout = with_drag(game.current.layout, @dragged)

fn chosen_in(panels: Layout) -> Panel? { try panels.get(try @chosen) }

fn with_drag(take panels: Layout, drag: Grip?) -> Layout {
  if drag is some(it) { panels[it.index] = it.outcome() }
  panels
}

// Panels that come out of the rack by a click are stacked ahead of the spots.
fn laid_out(index: Int) -> Panel {
  game.current.layout[index]
    else Panel.near(game.hidden.panels[index].length, 500, 180 - 30 * index, 0)
}

pub fn choose(index: Int) { @chosen = index }

pub fn take_out(index: Int) {
  drop_grip()
  choose(index)
  set_down(index, laid_out(index))
}

// The browser also sends a click at the end of a drag.
pub fn click_rack(index: Int, event: PointerEvent) {
  if event.click_count == 0 or not @was_dragged { take_out(index) }
}

pub fn slide(dx: Int, dy: Int) { set_chosen(@chosen_panel?.slid(dx, dy)) }

pub fn turn(degrees: Int) { set_chosen(@chosen_panel?.turned(degrees)) }

pub fn put_away() { set_chosen(none) }

pub fn undo() {
  drop_grip()
  game.step_back()
}

pub fn redo() {
  drop_grip()
  game.step_forward()
}

fn set_chosen(placed: Panel?) {
  drop_grip()
  if @chosen is some(index) { set_down(index, placed) }
}

fn set_down(index: Int, placed: Panel?) {
  was_lit = game.current.is_lit
  game.set_panel(index, placed)
  has_lit_room = game.current.is_lit and not was_lit
  listening.answer_move(has_lit_room)

  // On a phone, the dark room may be off the screen.
  if has_lit_room { Window.scroll_into_view("headline") }
}

pub fn grab_nearest(event: PointerEvent) {
  place = place_of(event, page.rect("#bench") else return)
  (index, handle) = grip.nearest_part(@layout, place, event.touch) else return
  grab(index, handle, event)
}

pub fn grab(index: Int, handle: Handle, event: PointerEvent) {
  is_busy = @held is not none and event.id != @holding_pointer
  if event.button != 0 or is_busy { return }
  place = place_of(event, page.rect("#bench") else return)
  choose(index)
  @held = Grip { index, panel: laid_out(index), handle, from: place, to: place }
  @holding_pointer = event.id
  @was_dragged = false
}

pub fn drag(event: PointerEvent) {
  if event.id != @holding_pointer { return }
  if edit @held is some(held) and page.rect("#bench") is some(bench) {
    held.follow(place_of(event, bench), floor.centimeters_a_pixel(bench.width))
    @was_dragged = held.has_moved
  }
}

pub fn let_go(event: PointerEvent) {
  if event.id != @holding_pointer { return }
  if @held.take() is some(held) and held.has_moved { set_down(held.index, held.outcome()) }
}

pub fn interrupt(event: PointerEvent) {
  if event.id == @holding_pointer { drop_grip() }
}

// Calls off a drag, which leaves the panel where it was.
pub fn drop_grip() { @held = none }

pub fn clear() {
  drop_grip()
  @chosen = none
}

fn place_of(event: PointerEvent, bench: page.Rect) -> (F64, F64) {
  floor.place_at(
    (event.client_x - bench.x) / bench.width,
    (event.client_y - bench.y) / bench.height,
  )
}
