// The room that's open, and the player's saved attempt at it.
import json { Json }
import router
import storage
import extra/undo
import ./rules/attempt { Attempt, Layout, Mark }
import ./rules/catalog { RoomNumber }
import ./rules/panel { Panel }
import ./rules/room { Room }

data Progress { attempts: Map<Int, Attempt> = Map() }
Progress is Json

// Undo mustn't take back what was done in another tab.
live progress = storage.slot("progress", Progress {}, on.outside_change: @history.clear())

pub var number: RoomNumber = linked_room() else first_unmatched(@progress.value)
pub var history = undo.History<Layout>.new()

pub live hidden = catalog.room(@number)
pub live current = attempt_at(@progress.value, @number, @hidden)

fn linked_room() -> RoomNumber? { RoomNumber.of(try (try router.query("room")).to_int()) }

fn first_unmatched(saved: Progress) -> RoomNumber {
  for room_number in 1..catalog.last_number {
    if mark_in(saved, room_number) == :unmatched { return room_number }
  }

  catalog.last_number
}

fn mark_in(saved: Progress, room_number: Int) -> Mark {
  saved.attempts.get(room_number)?.mark else :unmatched
}

pub fn mark_of(room_number: Int) -> Mark { mark_in(@progress.value, room_number) }

// The address always names the room, so it can be reloaded or sent to a friend.
task show_number_in_address {
  restart on @number

  router.replace("?room={@number}")
}

pub fn open(room_number: RoomNumber) {
  @number = room_number
  @history.clear()
}

pub fn start_over() {
  var changed = copy @current
  changed.start_over()
  save(changed)
  @history.clear()
}

fn attempt_at(saved: Progress, room_number: Int, its_room: Room) -> Attempt {
  if saved.attempts.get(room_number) is some(found) and found.suits(its_room) { return found }
  Attempt(its_room)
}

fn save(changed: Attempt) {
  room_number = @number
  @progress.change(it => it.attempts[room_number] = copy changed)
}

fn arrange(layout: Layout) {
  var changed = copy @current
  changed.arrange(@hidden, layout)
  save(changed)
}

// Stands a panel on the floor, or puts it in the rack, as a step that can be undone.
pub fn set_panel(index: Int, placed: Panel?) {
  var layout = copy @current.layout
  if layout[index] == placed { return }
  @history.record(layout)
  layout[index] = placed
  arrange(layout)
}

pub fn note_help() {
  var changed = copy @current
  changed.note_help()
  save(changed)
}

pub fn step_back() {
  var layout = copy @current.layout
  if @history.undo(edit layout) { arrange(layout) }
}

pub fn step_forward() {
  var layout = copy @current.layout
  if @history.redo(edit layout) { arrange(layout) }
}
