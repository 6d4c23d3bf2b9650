// A move that's under way, by a pointer or by the keys. It changes nothing that's saved until it's
// let go, and a new hold takes the place of the one before.
import ./grip { Grip }
import ./panel { Panel }

data Drag { pointer: Int, grip: Grip }

// `keys` are those that are still down. A key is known by its code, since Shift changes its name.
data Nudge { index: Int, panel: Panel, keys: Set<Text> = Set() }

type Means = nothing | by_pointer(Drag) | by_keys(Nudge)

// The browser sends a click at the end of any press, and the rack has to ignore the one that ends a
// drag or a press that was lost. That click can come after the keys have made a move of their own.
pub type Hold { means: Means = :nothing, pub readonly ignores_click: Bool = false }

// Where a move leaves its panel, which is none for the rack.
pub data Outcome { index: Int, placed: Panel? }

// Why a move is called off. The player does it by Escape, by another move or by leaving the room.
// Each Int is a pointer's id.
pub type Cause = player | window_left | release_missed(Int) | pointer_canceled(Int) | meta_released

pub fn Hold.new() -> Hold { Hold {} }

pub fn Hold.pointer(self) -> Int? {
  if @means is :by_pointer(drag) { drag.pointer } else { none }
}

pub fn Hold.is_by_keys(self) -> Bool { @means is :by_keys(_) }

// A press isn't a drag until it has moved.
pub fn Hold.dragged(self) -> Grip? {
  if @means is :by_pointer(drag) and drag.grip.has_moved { drag.grip } else { none }
}

// What letting go now would do.
pub fn Hold.outcome(self) -> Outcome? {
  if @means is :by_keys(nudge) { return Outcome { index: nudge.index, placed: nudge.panel } }
  dragged = try @dragged()
  Outcome { index: dragged.index, placed: dragged.outcome() }
}

pub fn Hold.start_drag(edit self, pointer: Int, grip: Grip) {
  self = Hold { means: :by_pointer(Drag { pointer, grip }), ignores_click: false }
}

pub fn Hold.follow(edit self, to: (F64, F64), centimeters_a_pixel: F64) {
  if edit @means is :by_pointer(drag) {
    drag.grip.follow(to, centimeters_a_pixel)
    @ignores_click = drag.grip.has_moved
  }
}

pub fn Hold.start_nudge(edit self, index: Int, panel: Panel) {
  @means = :by_keys(Nudge { index, panel })
}

// A key whose move was called off goes on repeating, but does nothing until it's pressed afresh.
pub fn Hold.press_key(edit self, code: Str, is_repeat: Bool, step: fn(Panel) -> Panel) {
  if edit @means is :by_keys(nudge) {
    if not is_repeat { nudge.keys.add(code) }
    if nudge.keys.has(code) { nudge.panel = step(nudge.panel) }
  }
}

// Returns whether that was the last of a move's keys.
pub fn Hold.lift_key(edit self, code: Str) -> Bool {
  if edit @means is :by_keys(nudge) {
    nudge.keys.swap_remove(code)
    return nudge.keys.is_empty()
  }

  false
}

// A hold ends in one of two ways. This one gives the move that's to be made, if there is one.
pub fn Hold.let_go(edit self) -> Outcome? {
  outcome = @outcome()
  @means = :nothing
  outcome
}

// The other leaves the panel where it was. A cause that isn't about this hold does nothing.
pub fn Hold.call_off(edit self, cause: Cause) {
  applies = match cause {
    :player | :window_left => true
    :release_missed(pointer) | :pointer_canceled(pointer) => @pointer() == pointer
    :meta_released => @is_by_keys()
  }

  if not applies { return }
  is_press_lost = @pointer() is not none and cause is :window_left | :release_missed(_)
  if is_press_lost { @ignores_click = true }
  @means = :nothing
}
