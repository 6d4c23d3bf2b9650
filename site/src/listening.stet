// Where the player stands, and the clicks that they make from there, once or on Repeat.
import ./comparisons
import ./game
import ./hands
import ./heard
import ./picks
import ./rules/closely { Pick }
import ./rules/memory { Source }
import ./rules/room { Spot }
import ./rules/synth { Sound }
import ./speaker { Speaker }

// A click lasts until it has had time to come back from `reach` centimeters away. `id` tells it
// from the click before, so that its animations start afresh. `pick` and `chosen` are as they
// were when it was made.
pub data Click { id: Int, spot: Spot, source: Source, reach: Int, pick: Pick, chosen: Int? }

// The pause after the last echo, as a distance.
const rest = 220

pub var spot = Spot.a
pub var sounding: Click? = none
pub var repeats = false
pub var is_soundless = false

var click_count = 0

// The rooms that Repeat goes on with.
var repeated: List<Source> = []

pub fn click_in(source: Source) -> Click? {
  if @sounding is some(click) and (click.source == source or click.source == :together) {
    click
  } else {
    none
  }
}

// Clicks once in each of these rooms, in turn. The player chose them, so Repeat keeps to them.
pub fn listen(from: Spot, sources: List<Source>) { sound_clicks(from, sources, sources) }

// Clicks in one room on the page's own account. Repeat then goes on with both.
pub fn point_out(from: Spot, source: Source, after: Duration = 0s) {
  sound_clicks(from, [source], [:hidden, :yours], after: after)
}

// The player hears what each move did, unless they're already listening on repeat.
pub fn answer_move(has_lit_room: Bool) {
  if has_lit_room {
    fall_silent()
    play(synth.chime())
  } else if not @repeats {
    // The pause lets a run of key presses end in one click.
    point_out(@spot, :yours, after: 150ms)
  }
}

pub fn answer_pick(from: Spot) {
  if @repeats { listen(from, @repeated) } else { point_out(from, :hidden) }
}

pub fn set_repeats(is_on: Bool) {
  @repeats = is_on
  if is_on and not sound_clicks.running { listen(@spot, [:hidden, :yours]) }
}

action sound_clicks(from: Spot, first: List<Source>, later: List<Source>, after: Duration = 0s) {
  restart if running

  @spot = from
  @repeated = later
  @sounding = none
  if after > 0s { await sleep(after) }
  for source in first { await click_once(from, source) }
  while @repeats {
    for source in later { await click_once(from, source) }
  }

  @sounding = none
}

fn click_once(from: Spot, source: Source) {
  click = start_click(from, source)
  heard.note(click)
  await sleep(Duration.from_ms((synth.delay(click.reach) * 1000.0).to_int_clamped(0, 10_000)))
}

fn start_click(from: Spot, source: Source) -> Click {
  compared = comparisons.at(from)

  // Both rooms get the same time whatever is picked, which keeps a steady beat between them.
  reach = ((compared.hidden + compared.built).map(echo => Int(echo.distance)).max() else 0) + rest
  @click_count += 1
  click = Click {
    id: @click_count,
    spot: from,
    source,
    reach,
    pick: picks.at(from),
    chosen: hands.chosen,
  }

  @sounding = click
  returned = closely.returns(game.room, hands.layout, from, click.pick, click.chosen)
  play(match source {
    :hidden => synth.click_and_echoes(returned.hidden)
    :yours => synth.click_and_echoes(returned.built)
    :together => synth.together(returned.hidden, returned.built)
  })

  click
}

pub fn play(sound: Sound) { @is_soundless = not Speaker.play(sound) }

pub fn fall_silent() {
  sound_clicks.stop()
  Speaker.hush()
  @sounding = none
  @repeats = false
}

pub fn leave() {
  fall_silent()
  @spot = :a
}
