// One spot's echoes, as ticks. The drawing's units are the echoes' own: centimeters across, and
// degrees down from the left ear to the right.
import ./comparisons
import ./game
import ./hands
import ./heard
import ./listening
import ./picks
import ./rules/aids
import ./rules/closely { Pick }
import ./rules/echoes { Echo }
import ./rules/labels { Label, labels_for, strip_length }
import ./rules/pairing { Tick, distance_tolerance, side_tolerance }
import ./rules/room { Spot }
import ./rules/synth
import ./words { describe }

// A tick has to fit in one of the cells in rules/labels.stet.
const tick_reach = 17

// A line to a number stops at the edge of an oval, which reaches this far from the number's middle.
const digit_half_width = 9.0
const digit_half_height = 13.0

// How far from a dark room's tick a press still picks it.
const press_reach = 55

pub view Strip(spot: Spot) {
  live ticks = aids.ticks_on_show(game.current, comparisons.at(spot), heard.knows_dark_room(spot))
  live givers = closely.givers(hands.layout, game.room.place_of(spot))
  live labels = labels_for(@ticks.built.map(tick => tick.echo))

  <svg
    class="strip"
    viewBox="-62 -112 {strip_length + 62} 256"
    role="group"
    aria-label="Echo strip for {spot.letter}"
  >
    <Axes/>
    <TickMargins spot={spot} ticks={@ticks.hidden}/>
    for index, tick in @ticks.hidden key index {
      <HiddenTick spot={spot} pick={index + 1} echo={tick.echo} is_paired={tick.is_paired}/>
    }
    for index, tick in @ticks.built key index {
      <BuiltTick
        echo={tick.echo}
        is_paired={tick.is_paired}
        panels={@givers[index]}
        label={@labels[index]}
      />
    }
    if listening.sounding is some(click) and click.spot == spot {
      <svg key={click.id} y="-108" width={click.reach} height="216">
        <rect
          class="sweep from-{click.source.name}"
          width={click.reach}
          height="216"
          style.animation-duration="{synth.delay(click.reach)}s"
        />
      </svg>
    }
  </svg>
}

// A tick is too small for a finger, so each has an unseen margin. Two that overlap meet halfway.
view TickMargins(spot: Spot, ticks: [Tick]) {
  for index, tick in ticks key index {
    (x, y) = (Int(tick.echo.distance), Int(tick.echo.side))
    left =
      max(x - press_reach, if index == 0 { 0 } else { (x + ticks[index - 1].echo.distance) / 2 })
    <rect
      class="margin"
      role="presentation"
      x={left}
      y={y - press_reach}
      width={x + press_reach - left}
      height={2 * press_reach}
      on.click={picks.choose(spot, index + 1)}
    />
  }
}

// The box is how far off an echo can be and still pair with this one. It appears as it's first
// heard.
view HiddenTick(spot: Spot, pick: Pick, echo: Echo, is_paired: Bool) {
  <g
    class="tick hidden"
    class.paired={is_paired}
    class.picked={picks.at(spot) == pick}
    role="button"
    tabindex="0"
    aria-pressed={picks.at(spot) == pick}
    aria-label="Dark room: {describe(echo)}"
    transform="translate({echo.distance} {echo.side})"
    style.animation-delay="{synth.delay(echo.distance)}s"
    on.click={picks.choose(spot, pick)}
    on.keydown.enter={picks.choose(spot, pick)}
    on.keydown.space.prevent={picks.choose(spot, pick)}
  >
    <rect
      x={-distance_tolerance}
      y={-side_tolerance}
      width={2 * distance_tolerance}
      height={2 * side_tolerance}
      rx="6"
    />
    <line y1={-tick_reach} y2={tick_reach}/>
  </g>
}

view BuiltTick(echo: Echo, is_paired: Bool, panels: [Int], label: Label) {
  live number = panels[0] + 1
  live x = label.at.distance - echo.distance
  live y = label.at.side - echo.side

  <g
    class="tick yours"
    class.paired={is_paired}
    class.chosen={hands.chosen is some(index) and panels.has(index)}
    role="img"
    aria-label="Your room: {describe(echo)}"
    aria-description="Panel {@number}"
    transform="translate({echo.distance} {echo.side})"
  >
    <line y1={-tick_reach} y2={tick_reach}/>
    if label.has_line {
      share = 1.0 - 1.0 / (F64(@x) / digit_half_width).hypot(F64(@y) / digit_half_height)
      <line class="leader" x2={F64(@x) * share} y2={F64(@y) * share}/>
    }
    <circle r="8"/>
    <text x={@x} y={@y}>"{@number}"</text>
  </g>
}

view Axes() {
  <g class="axes" aria-hidden="true">
    <text x="-34" y="-90">"L"</text>
    <text x="-34" y="90">"R"</text>
    for side in [-90, 0, 90] { <line x2={strip_length} y1={side} y2={side}/> }
    for meter in 0..=strip_length / 100 {
      <line x1={meter * 100} x2={meter * 100} y1="-90" y2="90"/>
      <text x={meter * 100} y="128">
        if meter == 0 { "0" } else { "{meter} m" }
      </text>
    }
  </g>
}
