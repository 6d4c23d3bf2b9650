// The room that's open, and the player's saved attempt at it.
import router
import storage
import extra/undo
import ./rules/attempt { Mark, Step }
import ./rules/catalog { RoomNumber }
import ./rules/layout { Layout }
import ./rules/panel { Panel }
import ./rules/progress { Progress }

// Undo mustn't take back what was done in another tab.
live saved = storage.slot(
  "progress",
  Progress(),
  from_text: Progress.read,
  on.outside_change: @history.clear(),
)

pub var number: RoomNumber = linked_room() else first_unmatched(@saved.value)
pub var history = undo.History<Layout>.new()

pub live room = catalog.room(@number)
pub live current = @saved.value.attempt_at(@number, @room)

fn linked_room() -> RoomNumber? { RoomNumber.of(try (try router.query("room")).to_int()) }

fn first_unmatched(so_far: Progress) -> RoomNumber {
  for room_number in 1..catalog.last_number {
    if so_far.mark_at(room_number) == :unmatched { return room_number }
  }

  catalog.last_number
}

pub fn mark_of(room_number: Int) -> Mark { @saved.value.mark_at(room_number) }

// The address always names the room, so it can be reloaded or sent to a friend.
task show_number_in_address {
  restart on @number

  router.replace("?room={@number}")
}

pub fn open(room_number: RoomNumber) {
  @number = room_number
  @history.clear()
}

pub fn start_over() {
  record(:start_over)
  @history.clear()
}

// The step is taken on what's saved now, which another tab may have changed unheard. If that tab
// started over, the help that's still on show in this one has to be noted again. It returns
// whether the step changed the saved bench.
fn record(step: Step) -> ignorable Bool {
  (room_number, its_room, had_help) = (@number, @room, @current.had_help)
  @saved.change(it => {
    if had_help { it.record(room_number, its_room, :note_help) }
    before = it.attempt_at(room_number, its_room)
    it.record(room_number, its_room, step)
    it.attempt_at(room_number, its_room).layout != before.layout
  })
}

// Stands a panel on the floor, or puts it in the rack, as a step that can be undone.
pub fn set_panel(index: Int, placed: Panel?) {
  if @current.layout[index] == placed { return }
  @history.record(@current.layout)
  record(:place(index, placed))
}

pub fn note_help() { record(:note_help) }

// These two return whether they changed the bench.
pub fn step_back() -> Bool {
  var layout = copy @current.layout
  @history.undo(edit layout) and record(:restore(@current.layout, layout))
}

pub fn step_forward() -> Bool {
  var layout = copy @current.layout
  @history.redo(edit layout) and record(:restore(@current.layout, layout))
}
