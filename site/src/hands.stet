// Which panel the player has chosen or is holding, and what they can do with it.
import browser
import page
import ./floor
import ./game
import ./listening
import ./rules/attempt { Layout }
import ./rules/grip { Grip, Handle }
import ./rules/panel { Panel }

// The left button's bit among those that are down, which a finger or a pen also sets.
const main_button = 1

pub var chosen: Int? = none

// A move by the keys, and those of them that are still down. A key is known by its code, since
// Shift changes its name.
data Nudge { index: Int, panel: Panel, keys: Set<Text> = Set() }

// A hold changes nothing that's saved until it's let go, and a new one calls off the one before.
type Hold = nothing | by_pointer(Grip) | by_keys(Nudge)

var held = Hold.nothing
var holding_pointer = 0
var was_dragged = false
var is_focus_returning = false

pub live dragged = if @held is :by_pointer(held) and held.has_moved { some(held) } else { none }
pub live is_mid_move = @dragged is not none or @held is :by_keys(_)
pub live chosen_panel = chosen_in(game.current.layout)

// The bench as it would be if the player let go now.
pub live layout = with_hold(game.current.layout, @held)

fn chosen_in(panels: Layout) -> Panel? { try panels.get(try @chosen) }

fn with_hold(take panels: Layout, hold: Hold) -> Layout {
  match hold {
    :by_pointer(it) => if it.has_moved { panels[it.index] = it.outcome() }
    :by_keys(it) => panels[it.index] = it.panel
    :nothing => {}
  }

  panels
}

// Panels that come out of the rack by a click are stacked ahead of the spots.
fn laid_out(index: Int) -> Panel {
  game.current.layout[index]
    else Panel.near(game.hidden.panels[index].length, 500, 180 - 30 * index, 0)
}

fn choose(index: Int) { @chosen = index }

// Just after the window comes back, the browser gives the focus again to whatever had it. That
// isn't the player's choice, as tabbing onto a panel is.
task notice_focus_returning {
  window.on_focus(_ => @is_focus_returning = document.active_element?.matches(".panel") else false)
}

pub fn gain_focus(index: Int) {
  if not @is_focus_returning { choose(index) }
  @is_focus_returning = false
}

pub fn lose_focus() { @is_focus_returning = false }

pub fn take_out(index: Int) {
  drop_grip()
  choose(index)
  set_down(index, laid_out(index))
}

// The browser also sends a click at the end of a drag.
pub fn click_rack(index: Int, event: PointerEvent) {
  if event.click_count == 0 or not @was_dragged { take_out(index) }
}

pub fn turn(degrees: Int) { set_chosen(@chosen_panel?.turned(degrees)) }

pub fn put_away() { set_chosen(none) }

pub fn undo() {
  drop_grip()
  was_lit = game.current.is_lit
  if game.step_back() { answer(was_lit) }
}

pub fn redo() {
  drop_grip()
  was_lit = game.current.is_lit
  if game.step_forward() { answer(was_lit) }
}

fn set_chosen(placed: Panel?) {
  drop_grip()
  if @chosen is some(index) { set_down(index, placed) }
}

fn set_down(index: Int, placed: Panel?) {
  was_lit = game.current.is_lit
  game.set_panel(index, placed)
  answer(was_lit)
}

// Lets the player hear what a move did, and see the room if it has just been lit.
fn answer(was_lit: Bool) {
  has_lit_room = game.current.is_lit and not was_lit
  listening.answer_move(has_lit_room)

  // On a phone, the dark room may be off the screen.
  if has_lit_room { Window.scroll_into_view("headline") }
}

pub fn grab_nearest(event: PointerEvent) {
  place = place_of(event, page.rect("#bench") else return)
  (index, handle) = grip.nearest_part(@layout, place, event.touch) else return
  grab(index, handle, event)
}

pub fn grab(index: Int, handle: Handle, event: PointerEvent) {
  is_busy = @held is :by_pointer(_) and event.id != @holding_pointer
  if event.button != 0 or is_busy { return }
  place = place_of(event, page.rect("#bench") else return)
  choose(index)
  @held = :by_pointer(Grip { index, panel: laid_out(index), handle, from: place, to: place })
  @holding_pointer = event.id
  @was_dragged = false
}

pub fn drag(event: PointerEvent) {
  if event.id != @holding_pointer { return }
  if edit @held is :by_pointer(held) and page.rect("#bench") is some(bench) {
    held.follow(place_of(event, bench), floor.centimeters_a_pixel(bench.width))
    @was_dragged = held.has_moved
  }
}

pub fn let_go(event: PointerEvent) {
  if event.id == @holding_pointer and @held is :by_pointer(held) {
    drop_grip()
    if held.has_moved { set_down(held.index, held.outcome()) }
  }
}

pub fn interrupt(event: PointerEvent) {
  if event.id == @holding_pointer and @held is :by_pointer(_) { drop_grip() }
}

// A release can go unreported, and the pointer may be anywhere in the window when it next moves.
task drop_drag_if_button_is_up {
  run while @held is :by_pointer(_)

  window.on_pointermove(
    move => if move.pointer_id == @holding_pointer and move.buttons & main_button == 0 {
      drop_drag()
    },
    capture: true,
  )
}

// A press on the rack that's called off doesn't go on to be a click.
fn drop_drag() {
  if @held is :by_pointer(_) {
    drop_grip()
    @was_dragged = true
  }
}

// Takes a step for a key that's gone down or is repeating. One whose move was called off does
// nothing until it's pressed afresh.
pub fn nudge(key: KeyEvent, step: fn(Panel) -> Panel) {
  if not key.repeat and @held is not :by_keys(_) {
    (some(index), some(panel)) = (@chosen, @chosen_panel) else return
    @held = :by_keys(Nudge { index, panel })
  }

  if edit @held is :by_keys(held) {
    if not key.repeat { held.keys.add(key.code) }
    if held.keys.has(key.code) { held.panel = step(held.panel) }
  }
}

pub fn lift_key(key: KeyEvent) {
  // A Mac never reports a key that came up while ⌘ was down.
  if key.key == "Meta" { drop_keys() }
  if edit @held is :by_keys(held) { held.keys.swap_remove(key.code) }
  if @held is :by_keys(held) and held.keys.is_empty() {
    drop_grip()
    set_down(held.index, held.panel)
  }
}

// A key or a button that comes up in another window is never reported.
task drop_hold_on_leaving {
  loop {
    await Window.wait_for(["blur"])
    drop_keys()
    drop_drag()
  }
}

fn drop_keys() {
  if @held is :by_keys(_) { drop_grip() }
}

// Calls off a move, which leaves the panel where it was.
pub fn drop_grip() { @held = :nothing }

pub fn clear() {
  drop_grip()
  @chosen = none
}

fn place_of(event: PointerEvent, bench: page.Rect) -> (F64, F64) {
  floor.place_at(
    (event.client_x - bench.x) / bench.width,
    (event.client_y - bench.y) / bench.height,
  )
}
