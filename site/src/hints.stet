// The hint that the player has asked for, and how it's shown on the workbench.
import ./comparisons
import ./game
import ./hands
import ./listening
import ./picks
import ./rules/aids
import ./rules/hint { Hint, bearings }
import ./rules/layout { standing }
import ./words { describe }

var asked: Hint? = none

pub live can_ask = not game.current.is_lit

pub fn shown() -> Hint? {
  aids.hint_on_show(game.current, comparisons.at(listening.spot), listening.spot, @asked)
}

pub fn ask() {
  if not @can_ask { return }
  best = hint.choose(game.room, standing(hands.layout), listening.spot) else return
  @asked = best
  game.note_help()
  picks.forget_at(best.spot)
  listening.point_out(best.spot, if best.fault == :missing { :hidden } else { :yours })
}

pub fn forget() { @asked = none }

pub fn in_words(it: Hint) -> Text {
  match it.fault {
    :missing => "From {it.spot.letter} there's a wall at {describe(it.echo)}. It lies along a blue mark in your room."
    :stray => "From {it.spot.letter} you have an echo too many, at {describe(it.echo)}. Move that panel, or block it."
  }
}

pub view HintMarks() {
  if shown() is some(it) and it.fault == :missing {
    place = game.room.place_of(it.spot)
    <g class="hint" transform="translate({place.x} {place.y})">
      <circle r={it.echo.distance}/>
      for bearing in bearings(it.echo) {
        <path transform="rotate({bearing})" d="M -70 {-it.echo.distance} h 140"/>
      }
    </g>
  }
}
