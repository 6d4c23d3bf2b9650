// A hint points out one echo that has no partner. It tells only what could have been heard.
import ./echoes { Echo }
import ./pairing { Comparison }
import ./room { Spot }

// An echo is missing from the player's room, or is a stray that's only there.
pub type Fault = missing | stray

pub data Hint { spot: Spot, fault: Fault, echo: Echo }

// The echoes that have no partner at one spot, with the missing ones first.
pub fn hints_at(spot: Spot, compared: Comparison) -> List<Hint> {
  var found = List<Hint>()
  for tick in compared.hidden_ticks() {
    if not tick.is_paired { found.push(Hint { spot, fault: :missing, echo: tick.echo }) }
  }

  for tick in compared.built_ticks() {
    if not tick.is_paired { found.push(Hint { spot, fault: :stray, echo: tick.echo }) }
  }

  found
}

// The directions that an echo may have come from, in degrees clockwise from straight ahead.
pub fn bearings(echo: Echo) -> List<Int> {
  if echo.side.abs() == 90 { [echo.side] } else { [echo.side, 180 - echo.side] }
}
