// Remembers what the player has heard.
import ./game
import ./hands
import ./listening { Click }
import ./rules/memory { Heard, Memory }
import ./rules/room { Spot }

var memory = Memory()

live by_spot = Spot.all.map(spot => @memory.heard_at(spot, hands.layout))
pub live counted = @memory.counted
pub live has_begun = @memory.has_clicked or game.current.is_lit

pub fn at(spot: Spot) -> Heard { @by_spot[Int(spot)] }

// A room that's lit needn't be listened to.
pub fn knows_dark_room(spot: Spot) -> Bool { at(spot) != :nothing or game.current.is_lit }

pub fn note(click: Click) {
  @memory.note_click(click.spot, click.source, click.pick, hands.layout)
}

// A count can come from a click, or from a panel going back to where it was heard.
task note_counts {
  run while Spot.all.any(spot => at(spot) == :both_rooms and not @counted.has(spot))

  for spot in Spot.all {
    if at(spot) == :both_rooms { @memory.note_count(spot) }
  }
}

pub fn forget() { @memory = Memory() }
