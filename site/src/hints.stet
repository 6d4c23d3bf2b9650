// The hint that the player has asked for, and how it's shown on the workbench.
import ./game
import ./listening
import ./rules/hint { Hint, bearings, hints_at }
import ./rules/room { Spot }
import ./strip { describe }

var asked: Hint? = none

live open_hints = Spot.all.flat_map(spot => hints_at(spot, listening.comparison_at(spot)))

// A hint goes away once it's been dealt with, and while the player stands somewhere else.
pub live shown = @open_hints.first_where(it => it == @asked and it.spot == listening.spot)
pub live can_ask = not @open_hints.is_empty() and not game.current.is_lit

// A missing echo is more use to know of than a stray, and so is one from where the player stands.
pub fn ask() {
  if not @can_ask { return }
  best = @open_hints.min_by(it => (it.fault == :stray, it.spot != listening.spot)) else return
  @asked = best
  game.note_help()
  listening.listen(best.spot, [if best.fault == :missing { :hidden } else { :yours }])
}

pub fn forget() { @asked = none }

pub fn in_words(it: Hint) -> Text {
  match it.fault {
    :missing => "From {it.spot.letter} there's a wall at {describe(it.echo)}. It lies along a blue mark in your room."
    :stray => "From {it.spot.letter} you have an echo too many, at {describe(it.echo)}. Move that panel, or block it."
  }
}

pub view HintMarks() {
  if @shown is some(it) and it.fault == :missing {
    place = game.hidden.place_of(it.spot)
    <g class="hint" transform="translate({place.x} {place.y})">
      <circle r={it.echo.distance}/>
      for bearing in bearings(it.echo) {
        <path transform="rotate({bearing})" d="M -70 {-it.echo.distance} h 140"/>
      }
    </g>
  }
}
