// Where the player stands, the echo that they've picked at each spot, and the click that's
// sounding.
import storage
import ./game
import ./hands
import ./rules/aids { ShownPick }
import ./rules/attempt { Layout, standing }
import ./rules/closely { Pick, all_echoes }
import ./rules/pairing { Comparison }
import ./rules/room { Spot }
import ./rules/synth { Sound }
import ./speaker { Speaker }

// Together is one click that sounds in both rooms.
pub type Source = hidden | yours | together

// A click lasts until it has had time to come back from `reach` centimeters away. `id` tells it
// from the click before, so that its animations start afresh. `pick` and `chosen` are as they
// were when it was made.
pub data Click { id: Int, spot: Spot, source: Source, reach: Int, pick: Pick, chosen: Int? }

// The pause after the last echo, as a distance.
const rest = 220

pub var spot = Spot.a
pub var sounding: Click? = none
pub var repeats = false
pub var is_soundless = false

// Whether there's been a click in the dark room, even for just one echo.
var has_clicked = false
var click_count = 0
var picks = Map<Spot, Pick>()

// The rooms that Repeat goes on with.
var repeated: List<Source> = []

// The spots that the dark room has been heard from, and the bench as it was last heard from each.
var heard = Set<Spot>()
var heard_layouts = Map<Spot, Layout>()

// The spots that have had a count that was listened for, even if a move has since taken it away.
var counted = Set<Spot>()

live strip_choice = storage.slot("strip", true)
pub live shows_strip = @strip_choice.value

live comparisons = compare_all()
live shown_picks = show_picks()

pub live has_begun = @has_clicked or game.current.is_lit

// This has a name so that a claim in app.stet can allow it.
fn compare_all() -> List<Comparison> {
  Spot.all.map(from => game.hidden.compare(standing(hands.layout), from))
}

// So does this.
fn show_picks() -> List<ShownPick> {
  Spot.all.map(from => {
    asked = @picks.get(from) else all_echoes
    aids.pick_on_show(game.current, game.hidden, from, @counted.has(from), asked)
  })
}

pub fn comparison_at(from: Spot) -> Comparison { @comparisons[Int(from)] }

pub fn has_heard(from: Spot) -> Bool { @heard.has(from) or game.current.is_lit }

// Without the strip, a spot's pairs are counted only once both rooms have been heard from it as
// they stand. Otherwise a player could find a wall just by watching the count.
pub fn can_count_pairs(from: Spot) -> Bool {
  game.current.is_lit or (@shows_strip and has_heard(from)) or has_heard_both(from)
}

fn has_heard_both(from: Spot) -> Bool {
  @heard.has(from) and @heard_layouts.get(from) == hands.layout
}

// A count can come from a click, or from a panel going back to where it was heard.
task note_counts {
  run while Spot.all.any(from => not @counted.has(from) and has_heard_both(from))

  for from in Spot.all {
    if has_heard_both(from) { @counted.add(from) }
  }
}

pub fn set_strip(is_on: Bool) { @strip_choice.set(is_on) }

// A room isn't matched by ear if its ticks have been on show.
task note_ticks_seen {
  run while @shows_strip
    and not @heard.is_empty()
    and not game.current.is_lit
    and not game.current.had_help

  game.note_help()
}

// The strip also makes the counts follow each move, so they rely on that too.
tested claim if @shows_strip and Spot.all.any(from => has_heard(from)) {
  game.current.had_help or game.current.is_lit
}

pub fn click_in(source: Source) -> Click? {
  if @sounding is some(click) and (click.source == source or click.source == :together) {
    click
  } else {
    none
  }
}

// Clicks once in each of these rooms, in turn. The player chose them, so Repeat keeps to them.
pub fn listen(from: Spot, sources: List<Source>) { sound_clicks(from, sources, sources) }

// Clicks in one room on the page's own account. Repeat then goes on with both.
pub fn point_out(from: Spot, source: Source, after: Duration = 0s) {
  sound_clicks(from, [source], [:hidden, :yours], after: after)
}

pub fn pick_at(from: Spot) -> Pick { @shown_picks[Int(from)].pick }

pub fn total_at(from: Spot) -> Int? { @shown_picks[Int(from)].total }

pub fn can_step(from: Spot, by: Int) -> Bool {
  all_echoes <= pick_at(from) + by <= @shown_picks[Int(from)].last
}

pub fn step(from: Spot, by: Int) {
  if can_step(from, by) { pick_echo(from, pick_at(from) + by) }
}

pub fn pick_echo(from: Spot, pick: Pick) {
  @picks[from] = pick
  if @repeats { listen(from, @repeated) } else { point_out(from, :hidden) }
}

pub fn forget_pick(from: Spot) { @picks[from] = all_echoes }

action sound_clicks(from: Spot, first: List<Source>, later: List<Source>, after: Duration = 0s) {
  restart if running

  @spot = from
  @repeated = later
  @sounding = none
  if after > 0s { await sleep(after) }
  for source in first { await click_once(from, source) }
  while @repeats {
    for source in later { await click_once(from, source) }
  }

  @sounding = none
}

fn click_once(from: Spot, source: Source) {
  compared = comparison_at(from)

  // Both rooms get the same time whatever is picked, which keeps a steady beat between them.
  reach = ((compared.hidden + compared.built).map(echo => Int(echo.distance)).max() else 0) + rest
  @click_count += 1
  (pick, chosen) = (pick_at(from), hands.chosen)
  @sounding = Click { id: @click_count, spot: from, source, reach, pick, chosen }
  returned = closely.returns(game.hidden, hands.layout, from, pick, chosen)
  play(match source {
    :hidden => synth.click_and_echoes(returned.hidden)
    :yours => synth.click_and_echoes(returned.built)
    :together => synth.together(returned.hidden, returned.built)
  })

  // Only a whole click counts as hearing a room.
  if source != :yours { @has_clicked = true }
  if source != :yours and pick == all_echoes { @heard.add(from) }
  if source != :hidden and pick == all_echoes { @heard_layouts[from] = hands.layout }

  await sleep(Duration.from_ms((synth.delay(reach) * 1000.0).to_int_clamped(0, 10_000)))
}

pub fn play(sound: Sound) { @is_soundless = not Speaker.play(sound) }

pub fn set_repeats(is_on: Bool) {
  @repeats = is_on
  if is_on and not sound_clicks.running { listen(@spot, [:hidden, :yours]) }
}

pub fn forget() {
  fall_silent()
  @spot = :a
  @has_clicked = false
  @picks.clear()
  @heard.clear()
  @heard_layouts.clear()
  @counted.clear()
}

pub fn fall_silent() {
  sound_clicks.stop()
  Speaker.hush()
  @sounding = none
  @repeats = false
}

// The player hears what each move did, unless they're already listening on repeat.
pub fn answer_move(has_lit_room: Bool) {
  if has_lit_room {
    fall_silent()
    play(synth.chime())
  } else if not @repeats {
    // The pause lets a run of key presses end in one click.
    point_out(@spot, :yours, after: 150ms)
  }
}
