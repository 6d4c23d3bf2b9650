// The ticks, the hint and the picks that the page may draw. Nothing of the dark room's is given out
// until the help has been noted, so a handler that forgets to note it shows nothing. The exception
// is a pick's total, once the player has listened for a count that says as much.
import ./attempt { Attempt }
import ./closely { Pick }
import ./hint { Hint, hints_at, is_left_over }
import ./pairing { Comparison, Tick }
import ./room { Room, Spot }

pub data Ticks { hidden: List<Tick>, built: List<Tick> }

// `is_heard` is whether the dark room has been heard from the spot that's compared.
pub fn ticks_on_show(attempt: Attempt, compared: Comparison, is_heard: Bool) -> Ticks {
  claim result.built.map(tick => tick.echo) == compared.built
  claim if is_heard and (attempt.had_help or attempt.is_lit) {
    result.hidden == compared.hidden_ticks() and result.built == compared.built_ticks()
  } else {
    // Even to show which of the player's own ticks pair would give something away.
    result.hidden.is_empty() and every tick in result.built { not tick.is_paired }
  }

  if is_heard and (attempt.had_help or attempt.is_lit) {
    return Ticks { hidden: compared.hidden_ticks(), built: compared.built_ticks() }
  }

  Ticks { hidden: [], built: compared.built.map(echo => Tick { echo, is_paired: false }) }
}

// A hint goes away once it's been dealt with, and while the player stands somewhere else.
pub fn hint_on_show(attempt: Attempt, compared: Comparison, here: Spot, asked: Hint?) -> Hint? {
  claim result is none or result == asked
  claim (result is not none)
    == (asked is some(it) and attempt.had_help and it.spot == here and is_left_over(it, compared))

  if not attempt.had_help { return none }
  hints_at(here, compared).first_where(it => it == asked)
}

// A spot's pick, the `last` that it can be stepped to, and how many echoes the dark room has there.
pub data ShownPick { pick: Pick, last: Pick, total: Int? }

// `was_counted` is whether the player has listened for a count at this spot. `asked` can be past
// the last echo, if it was picked while the total was held back.
pub fn pick_on_show(
  attempt: Attempt,
  room: Room,
  spot: Spot,
  was_counted: Bool,
  asked: Pick,
) -> ShownPick {
  spec echo_count = room.echoes_of(room.panels, spot).size
  claim if was_counted or attempt.had_help or attempt.is_lit {
    result.total == echo_count and result.last == echo_count
  } else {
    // Even to stop at the last echo would say how many there are.
    result.total is none and result.last == room.panels.size
  }

  claim result.pick == min(asked, result.last)

  // A total is never false or overrun, and no echo is out of reach or changes its number.
  claim if result.total is some(total) { total == echo_count and result.pick <= total }
  claim echo_count <= result.last and if asked <= echo_count { result.pick == asked }

  total = if was_counted or attempt.had_help or attempt.is_lit {
    some(room.echoes_of(room.panels, spot).size)
  } else {
    none
  }

  last = total else room.panels.size
  ShownPick { pick: min(asked, last), last, total }
}
