// The three spots, as they're drawn on either floor.
import ./game
import ./heard
import ./listening
import ./rules/memory { Source }
import ./rules/room { Spot }
import ./rules/synth

pub view Spots(source: Source) {
  if listening.click_in(source) is some(click) {
    place = game.room.place_of(click.spot)

    // The ring is always as far out as the wall that's being heard, if there is one.
    <g key={click.id} transform="translate({place.x} {place.y})">
      <circle class="ring" r={click.reach} style.animation-duration="{synth.delay(click.reach)}s"/>
    </g>
  }

  for spot in Spot.all { <Marker spot={spot} source={source}/> }
}

// A head seen from above, with its nose up the page.
view Marker(spot: Spot, source: Source) {
  live place = game.room.place_of(spot)
  live where_to = if source == :hidden { "the dark room" } else { "your room" }

  <g
    class="spot"
    class.current={listening.spot == spot}
    transform="translate({@place.x} {@place.y})"
    role="button"
    tabindex="0"
    aria-label="Spot {spot.letter} in {@where_to}"
    on.click={listening.listen(spot, [source])}
    on.keydown.enter={listening.listen(spot, [source])}
    on.keydown.space.prevent={listening.listen(spot, [source])}
  >
    if source == :hidden and not heard.has_begun { <circle class="beckon" r="110"/> }
    <circle class="halo" r="42"/>
    <path
      class="features"
      d="M -9 -20 L 0 -34 L 9 -20 Z M -22 -8 a 7 8 0 0 0 0 16 Z M 22 -8 a 7 8 0 0 1 0 16 Z"
    />
    <circle class="head" r="22"/>
    <text>{spot.letter}</text>
  </g>
}
