// Whether the echo strip is on, and what having it on costs.
import storage
import ./game
import ./heard
import ./rules/room { Spot }

live saved = storage.slot("strip", true)
pub live is_on = @saved.value

pub fn set(wanted: Bool) { @saved.set(wanted) }

// A room isn't matched by ear if its ticks have been on show.
task note_ticks_seen {
  run while @is_on
    and Spot.all.any(spot => heard.at(spot) != :nothing)
    and not game.current.is_lit
    and not game.current.had_help

  game.note_help()
}

// The strip also makes the counts follow each move, so they rely on that too.
tested claim if @is_on and Spot.all.any(spot => heard.knows_dark_room(spot)) {
  game.current.had_help or game.current.is_lit
}
