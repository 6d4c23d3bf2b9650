// Why the chosen panel gives no echo where the player stands.
import ./game
import ./hands
import ./listening
import ./rules/layout { wall_at }
import ./rules/silence { Silence }

live place = game.room.place_of(listening.spot)
live wall = wall_at(hands.layout, hands.chosen)

live reason = if @wall is some(wall) {
  silence.why_silent(hands.layout, wall, @place)
} else {
  none
}

pub fn in_words() -> Text? {
  (chosen, letter) = (try hands.chosen, listening.spot.letter)
  match try @reason {
    :runs_through(index) => "Panel {index + 1} runs through {letter}, so nothing echoes there."
    :faces_away => "Panel {chosen + 1} doesn't face {letter}."
    :blocked_by(index) => "Panel {index + 1} is in the way of panel {chosen + 1}."
  }
}

pub view BlockedPath() {
  if @reason is some(:blocked_by(_))
      and @wall is some(wall)
      and silence.first_stop(hands.layout, wall, @place) is some((x, y)) {
    <g class="blocked" transform="translate({@place.x} {@place.y})">
      <line x2={x.round()} y2={y.round()}/>
      <path transform="translate({x.round()} {y.round()})" d="M -20 -20 L 20 20 M -20 20 L 20 -20"/>
    </g>
  }
}
