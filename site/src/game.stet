// The room that's open, and the player's saved attempt at it.
import json { Json }
import storage
import extra/undo
import ./rules/attempt { Attempt, Layout }
import ./rules/catalog { RoomNumber }
import ./rules/panel { Panel }
import ./rules/room { Room }

data Progress { attempts: Map<Int, Attempt> = Map() }
Progress is Json

// Undo mustn't take back what was done in another tab.
live progress = storage.slot("progress", Progress {}, on.outside_change: @history.clear())

pub var number: RoomNumber = 1
pub var history = undo.History<Layout>.new()

pub live hidden = catalog.room(@number)
pub live current = attempt_at(@progress.value, @number, @hidden)

fn attempt_at(saved: Progress, room_number: Int, its_room: Room) -> Attempt {
  if saved.attempts.get(room_number) is some(found) and found.suits(its_room) { return found }
  Attempt(its_room)
}

fn save(changed: Attempt) {
  room_number = @number
  @progress.change(it => it.attempts[room_number] = copy changed)
}

fn arrange(layout: Layout) {
  var changed = copy @current
  changed.arrange(@hidden, layout)
  save(changed)
}

// Stands a panel on the floor, or puts it in the rack, as a step that can be undone.
pub fn set_panel(index: Int, placed: Panel?) {
  var layout = copy @current.layout
  if layout[index] == placed { return }
  @history.record(layout)
  layout[index] = placed
  arrange(layout)
}

pub fn note_help() {
  var changed = copy @current
  changed.note_help()
  save(changed)
}

pub fn step_back() {
  var layout = copy @current.layout
  if @history.undo(edit layout) { arrange(layout) }
}

pub fn step_forward() {
  var layout = copy @current.layout
  if @history.redo(edit layout) { arrange(layout) }
}
