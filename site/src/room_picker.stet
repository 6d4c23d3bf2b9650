// Going from room to room, and starting one over.
import icons { Icon }
import widgets/dialog
import ./game
import ./hands
import ./heard
import ./hints
import ./listening
import ./picks
import ./rules/attempt { Mark }
import ./rules/catalog { RoomNumber, last_number }
import ./rules/tour

// Nothing that was held, heard or sounding is carried into another attempt.
fn leave() {
  hands.clear()
  hints.forget()
  listening.leave()
  heard.forget()
  picks.forget()
}

fn enter(number: RoomNumber) {
  if number == game.number { return }
  leave()
  game.open(number)
}

pub fn enter_next() { enter(game.number % last_number + 1) }

fn enter_at_random() {
  first = tour.rooms.size + 1
  number = first + Random.below(last_number - first)
  enter(if number == game.number { last_number } else { number })
}

pub action ask_to_start_over() {
  skip if running

  detail =
    "The panels go back in the rack, and the room goes dark. You keep any match that you've made."
  if await dialog.confirm("Start this room over?", detail: detail, accept: "Clear the bench") {
    leave()
    game.start_over()
  }
}

pub view RoomPicker() {
  <nav aria-label="Rooms">
    for number in 1..=tour.rooms.size { <RoomButton number={number}/> }
    if game.number > tour.rooms.size { <RoomButton number={game.number}/> }
    <button
      class="plain room"
      aria-label="A random room"
      data-tip="A random room"
      on.click={enter_at_random()}
    >
      <Icon name={icons.dices}/>
    </button>
  </nav>
}

view RoomButton(number: RoomNumber) {
  live mark = game.mark_of(number)
  live label = "Room {number}{in_words(@mark)}"

  <button
    class="plain room {@mark.name}"
    aria-label={@label}
    data-tip={@label}
    aria-current={if number == game.number { "true" }}
    on.click={enter(number)}
  >
    "{number}"
    match @mark {
      :unmatched => {}
      :matched => <span class="mark"><Icon name={icons.check}/></span>
      :matched_by_ear => <span class="mark"><Icon name={icons.ear}/></span>
    }
  </button>
}

table in_words(mark: Mark) -> Str {
  :unmatched      => ""
  :matched        => ", matched"
  :matched_by_ear => ", matched by ear"
}
