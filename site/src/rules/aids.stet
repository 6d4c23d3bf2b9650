// The ticks and the hint that the page may draw. Nothing of the dark room's is given out until the
// help has been noted, so a handler that forgets to note it shows nothing.
import ./attempt { Attempt }
import ./hint { Hint, hints_at, is_left_over }
import ./pairing { Comparison, Tick }
import ./room { Spot }

pub data Ticks { hidden: List<Tick>, built: List<Tick> }

// `is_heard` is whether the dark room has been heard from the spot that's compared.
pub fn ticks_on_show(attempt: Attempt, compared: Comparison, is_heard: Bool) -> Ticks {
  claim result.built.map(tick => tick.echo) == compared.built
  claim if is_heard and (attempt.had_help or attempt.is_lit) {
    result.hidden == compared.hidden_ticks() and result.built == compared.built_ticks()
  } else {
    // Even to show which of the player's own ticks pair would give something away.
    result.hidden.is_empty() and every tick in result.built { not tick.is_paired }
  }

  if is_heard and (attempt.had_help or attempt.is_lit) {
    return Ticks { hidden: compared.hidden_ticks(), built: compared.built_ticks() }
  }

  Ticks { hidden: [], built: compared.built.map(echo => Tick { echo, is_paired: false }) }
}

// A hint goes away once it's been dealt with, and while the player stands somewhere else.
pub fn hint_on_show(attempt: Attempt, compared: Comparison, here: Spot, asked: Hint?) -> Hint? {
  claim result is none or result == asked
  claim (result is not none)
    == (asked is some(it) and attempt.had_help and it.spot == here and is_left_over(it, compared))

  if not attempt.had_help { return none }
  hints_at(here, compared).first_where(it => it == asked)
}
