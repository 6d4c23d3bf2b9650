// Where the player stands, and the click that's sounding.
import ./game
import ./hands
import ./rules/attempt { standing }
import ./rules/pairing { Comparison }
import ./rules/room { Spot }
import ./rules/synth { Sound }
import ./speaker { Speaker }

pub type Source = hidden | yours

// A click lasts until it has had time to come back from `reach` centimeters away. `id` tells it
// from the click before, so that its animations start afresh.
pub data Click { id: Int, spot: Spot, source: Source, reach: Int }

// The pause after the last echo, as a distance.
const rest = 220

pub var spot = Spot.a
pub var sounding: Click? = none
pub var repeats = false
pub var is_soundless = false

var click_count = 0

pub live comparisons = Spot.all.map(from => game.hidden.compare(standing(hands.layout), from))

pub fn comparison_at(from: Spot) -> Comparison { @comparisons[Int(from)] }

pub fn click_in(source: Source) -> Click? {
  if @sounding is some(click) and click.source == source { click } else { none }
}

// Clicks once in each of these rooms, in turn.
pub action listen(from: Spot, sources: List<Source>) {
  restart if running

  @spot = from
  loop {
    for source in sources { await click_once(from, source) }
    if not @repeats { break }
  }

  @sounding = none
}

fn click_once(from: Spot, source: Source) {
  compared = comparison_at(from)

  // Both rooms get the same time, which keeps a steady beat between them.
  reach = ((compared.hidden + compared.built).map(echo => Int(echo.distance)).max() else 0) + rest
  @click_count += 1
  @sounding = Click { id: @click_count, spot: from, source, reach }
  play(synth.click_and_echoes(if source == :hidden { compared.hidden } else { compared.built }))
  await sleep(Duration.from_ms((synth.delay(reach) * 1000.0).to_int_clamped(0, 10_000)))
}

pub fn play(sound: Sound) { @is_soundless = not Speaker.play(sound) }

pub fn set_repeats(is_on: Bool) {
  @repeats = is_on
  if is_on and not listen.running { listen(@spot, [:hidden, :yours]) }
}

pub fn fall_silent() {
  listen.stop()
  Speaker.hush()
  @sounding = none
  @repeats = false
}

// The player hears what each move did, unless they're already listening on repeat.
pub fn answer_move(has_lit_room: Bool) {
  if has_lit_room {
    fall_silent()
    play(synth.chime())
  } else if not @repeats {
    listen(@spot, [:yours])
  }
}
