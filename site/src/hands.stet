// Which panel the player has chosen or is holding, and the moves that they make with it.
import browser
import page
import ./floor
import ./game
import ./listening
import ./rules/grip { Grip, Handle }
import ./rules/hold { Cause, Hold, Outcome }
import ./rules/layout { Layout }
import ./rules/panel { Panel }

// The left button's bit among those that are down, which a finger or a pen also sets.
const main_button = 1

type Move = place(index: Int, placed: Panel?) | undo | redo

pub var chosen: Int? = none
var hold = Hold()

live outcome = @hold.outcome()
pub live dragged = @hold.dragged()
pub live is_mid_move = @outcome is not none
pub live chosen_panel = chosen_in(game.current.layout)

// The bench as it would be if the player let go now.
pub live layout = with_outcome(game.current.layout, @outcome)

fn chosen_in(panels: Layout) -> Panel? { try panels.get(try @chosen) }

fn with_outcome(take panels: Layout, outcome: Outcome?) -> Layout {
  if outcome is some(it) { panels[it.index] = it.placed }
  panels
}

// Panels that come out of the rack by a click are stacked ahead of the spots.
fn laid_out(index: Int) -> Panel {
  game.current.layout[index]
    else Panel.near(game.room.panels[index].length, 500, 180 - 30 * index, 0)
}

pub fn choose(index: Int) { @chosen = index }

pub fn clear() {
  call_off(:player)
  @chosen = none
}

// Moves

pub fn take_out(index: Int) {
  choose(index)
  make(:place(index, laid_out(index)))
}

// A click that comes from the keyboard has no count, and ends no press.
pub fn click_rack(index: Int, event: PointerEvent) {
  if event.click_count == 0 or not @hold.ignores_click { take_out(index) }
}

pub fn turn(degrees: Int) { place_chosen(@chosen_panel?.turned(degrees)) }

pub fn put_away() { place_chosen(none) }

pub fn undo() { make(:undo) }

pub fn redo() { make(:redo) }

fn place_chosen(placed: Panel?) {
  if @chosen is some(index) { make(:place(index, placed)) }
}

// Changes the bench, and then lets the player hear what that did, and see the room if it's now lit.
fn make(move: Move) {
  call_off(:player)
  was_lit = game.current.is_lit
  match move {
    :place(index, placed) => game.set_panel(index, placed)
    :undo => if not game.step_back() { return }
    :redo => if not game.step_forward() { return }
  }

  has_lit_room = game.current.is_lit and not was_lit
  listening.answer_move(has_lit_room)

  // On a phone, the dark room may be off the screen.
  if has_lit_room { Window.scroll_into_view("headline") }
}

// The two ends of a hold

fn set_down() {
  if @hold.let_go() is some(it) { make(:place(it.index, it.placed)) }
}

pub fn call_off(cause: Cause) { @hold.call_off(cause) }

// A key or a button that comes up in another window is never reported.
task notice_leaving {
  loop {
    await Window.wait_for(["blur"])
    call_off(:window_left)
  }
}

// Holding by a pointer

pub fn grab_nearest(event: PointerEvent) {
  place = place_of(event, page.rect("#bench") else return)
  (index, handle) = grip.nearest_part(@layout, place, event.touch) else return
  grab(index, handle, event)
}

pub fn grab(index: Int, handle: Handle, event: PointerEvent) {
  is_busy = @hold.pointer() is some(other) and other != event.id
  if event.button != 0 or is_busy { return }
  place = place_of(event, page.rect("#bench") else return)
  choose(index)
  @hold.start_drag(event.id, Grip { index, panel: laid_out(index), handle, from: place, to: place })
}

pub fn drag(event: PointerEvent) {
  if @hold.pointer() == event.id and page.rect("#bench") is some(bench) {
    @hold.follow(place_of(event, bench), floor.centimeters_a_pixel(bench.width))
  }
}

pub fn lift_pointer(event: PointerEvent) {
  if @hold.pointer() == event.id { set_down() }
}

// A release can go unreported, and the pointer may be anywhere in the window when it next moves.
task notice_missed_release {
  run while @hold.pointer() is not none

  window.on_pointermove(
    move => if move.buttons & main_button == 0 { call_off(:release_missed(move.pointer_id)) },
    capture: true,
  )
}

fn place_of(event: PointerEvent, bench: page.Rect) -> (F64, F64) {
  floor.place_at(
    (event.client_x - bench.x) / bench.width,
    (event.client_y - bench.y) / bench.height,
  )
}

// Holding by the keys

// Takes a step for a key that's gone down or is repeating.
pub fn nudge(key: KeyEvent, step: fn(Panel) -> Panel) {
  if not key.repeat and not @hold.is_by_keys() {
    (some(index), some(panel)) = (@chosen, @chosen_panel) else return
    @hold.start_nudge(index, panel)
  }

  @hold.press_key(key.code, key.repeat, step)
}

pub fn lift_key(key: KeyEvent) {
  // A Mac never reports a key that came up while ⌘ was down.
  if key.key == "Meta" { call_off(:meta_released) }
  if @hold.lift_key(key.code) { set_down() }
}
