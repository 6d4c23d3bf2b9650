// A hint points out one echo that has no partner. It tells only what could have been heard.
import ./echoes { Echo }
import ./pairing { Comparison, Tick }
import ./panel { Panel }
import ./room { Room, Spot }

// An echo is missing from the player's room, or is a stray that's only there.
pub type Fault = missing | stray

pub data Hint { spot: Spot, fault: Fault, echo: Echo }

// The hint's echo is one that the room it names gives back, and that the strip shows unpaired.
pub spec fn is_left_over(hint: Hint, compared: Comparison) -> Bool {
  unpaired = Tick { echo: hint.echo, is_paired: false }
  match hint.fault {
    :missing => compared.hidden_ticks().has(unpaired)
    :stray => compared.built_ticks().has(unpaired)
  }
}

// The echoes that have no partner at one spot, with the missing ones first.
pub fn hints_at(spot: Spot, compared: Comparison) -> List<Hint> {
  claim every hint: Hint {
    result.has(hint) == (hint.spot == spot and is_left_over(hint, compared))
  }

  claim result.is_empty() == compared.is_match()

  missing = compared.hidden_ticks().filter(tick => not tick.is_paired)
  strays = compared.built_ticks().filter(tick => not tick.is_paired)
  missing.map(tick => Hint { spot, fault: :missing, echo: tick.echo })
    + strays.map(tick => Hint { spot, fault: :stray, echo: tick.echo })
}

// A missing echo is more use to know of than a stray, and so is one from where the player stands.
pub fn choose(room: Room, built: [Panel], here: Spot) -> Hint? {
  // There's a hint for every bench that isn't a match, and it's about an echo that's left over.
  claim (result is none) == room.accepts(built)
  claim if result is some(hint) { is_left_over(hint, room.compare(built, hint.spot)) }

  var open = List<Hint>()
  for index, spot in Spot.all {
    invariant every hint in open { is_left_over(hint, room.compare(built, hint.spot)) }
    invariant open.is_empty()
      == every earlier in Spot.all[..index] { room.compare(built, earlier).is_match() }

    open.append(hints_at(spot, room.compare(built, spot)))
  }

  open.min_by(it => (it.fault == :stray, it.spot != here))
}

// The directions that an echo may have come from, in degrees clockwise from straight ahead.
pub fn bearings(echo: Echo) -> List<Int> {
  if echo.side.abs() == 90 { [echo.side] } else { [echo.side, 180 - echo.side] }
}
