// One spot's echoes, as ticks. The drawing's units are the echoes' own: centimeters across, and
// degrees down from the left ear to the right.
import ./floor { meters }
import ./game
import ./listening
import ./rules/aids
import ./rules/echoes { Echo }
import ./rules/pairing { distance_tolerance, side_tolerance }
import ./rules/room { Spot }
import ./rules/synth

// No spot is farther than this from a corner of the floor.
pub const longest = 830

const tick_reach = 17

pub view Strip(spot: Spot) {
  live ticks =
    aids.ticks_on_show(game.current, listening.comparison_at(spot), listening.has_heard(spot))

  <svg
    class="strip"
    viewBox="-62 -112 {longest + 62} 256"
    role="group"
    aria-label="Echo strip for {spot.letter}"
  >
    <Axes/>
    for index, tick in @ticks.hidden key index {
      <HiddenTick echo={tick.echo} is_paired={tick.is_paired}/>
    }
    for index, tick in @ticks.built key index {
      <BuiltTick echo={tick.echo} is_paired={tick.is_paired}/>
    }
    if listening.sounding is some(click) and click.spot == spot {
      <svg key={click.id} y="-108" width={click.reach} height="216">
        <rect
          class="sweep from-{click.source.name}"
          width={click.reach}
          height="216"
          style.animation-duration="{synth.delay(click.reach)}s"
        />
      </svg>
    }
  </svg>
}

// The box is how far off an echo can be and still pair with this one. It appears as it's first
// heard.
view HiddenTick(echo: Echo, is_paired: Bool) {
  <g
    class="tick hidden"
    class.paired={is_paired}
    role="img"
    aria-label="Dark room: {describe(echo)}"
    transform="translate({echo.distance} {echo.side})"
    style.animation-delay="{synth.delay(echo.distance)}s"
  >
    <rect
      x={-distance_tolerance}
      y={-side_tolerance}
      width={2 * distance_tolerance}
      height={2 * side_tolerance}
      rx="6"
    />
    <line y1={-tick_reach} y2={tick_reach}/>
  </g>
}

view BuiltTick(echo: Echo, is_paired: Bool) {
  <g
    class="tick yours"
    class.paired={is_paired}
    role="img"
    aria-label="Your room: {describe(echo)}"
    transform="translate({echo.distance} {echo.side})"
  >
    <line y1={-tick_reach} y2={tick_reach}/>
    <circle r="8"/>
  </g>
}

view Axes() {
  <g class="axes" aria-hidden="true">
    <text x="-34" y="-90">"L"</text>
    <text x="-34" y="90">"R"</text>
    for side in [-90, 0, 90] { <line x2={longest} y1={side} y2={side}/> }
    for meter in 0..=longest / 100 {
      <line x1={meter * 100} x2={meter * 100} y1="-90" y2="90"/>
      <text x={meter * 100} y="128">
        if meter == 0 { "0" } else { "{meter} m" }
      </text>
    }
  </g>
}

pub fn describe(echo: Echo) -> Text {
  direction = match echo.side {
    0 => "straight ahead or behind"
    -90..=-1 => "{-echo.side}° to the left"
    else => "{echo.side}° to the right"
  }

  "{meters(echo.distance)}, {direction}"
}
