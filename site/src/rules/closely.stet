// Listening closely: one of the dark room's echoes, against the echo of one of the player's panels.
import ./echoes { Echo, has_clear_path, reflections, soonest_first }
import ./geometry { Point, Wall }
import ./layout { standing, standing_walls, wall_at }
import ./panel { Panel }
import ./places { Blend, is_clear_reflection, reflect_together }
import ./room { Room, Spot }

// Echo 1 is the dark room's nearest. 0 is all of them. aids.stet says how far the numbers run.
pub type Pick = Int where it >= 0

pub const all_echoes = 0

// What comes back from one click in each room.
pub data Returns { hidden: List<Echo>, built: List<Echo> }

pub fn returns(room: Room, layout: [Panel?], spot: Spot, pick: Pick, chosen: Int?) -> Returns {
  spec whole = room.compare(standing(layout), spot)

  // Listening closely never adds an echo, moves one or unblocks one.
  claim every echo in result.hidden { whole.hidden.has(echo) }
  claim every echo in result.built { whole.built.has(echo) }

  claim if pick == all_echoes {
    result.hidden == whole.hidden and result.built == whole.built
  } else {
    result.hidden.size <= 1
      and result.hidden.first() == whole.hidden.get(pick - 1)
      and result.built.size <= 1
      and result.built.first() == echo_of(layout, chosen, room.place_of(spot))
  }

  hidden = room.echoes_of(room.panels, spot)
  if pick == all_echoes {
    return Returns { hidden, built: room.echoes_of(standing(layout), spot) }
  }

  Returns {
    hidden: alone(hidden.get(pick - 1)),
    built: alone(echo_of(layout, chosen, room.place_of(spot))),
  }
}

fn alone(echo: Echo?) -> List<Echo> {
  if echo is some(it) { [it] } else { [] }
}

// The chosen panel's echo is looked up among the whole click's, so that panels which share one give
// the very same.
fn echo_of(layout: [Panel?], chosen: Int?, spot: Point) -> Echo? {
  spec all = standing_walls(layout)
  claim (result is not none)
    == (wall_at(layout, chosen) is some(it)
      and any at: Blend { is_clear_reflection(all, it, spot, at) })
  claim if result is some(echo) and wall_at(layout, chosen) is some(it) {
    any found in reflections(all, spot) {
      found.echo == echo and reflect_together(all[found.wall], it, spot)
    }
  }

  (walls, wall) = (standing_walls(layout), try wall_at(layout, chosen))
  if not has_clear_path(walls, try walls.find(wall), spot) { return none }
  reflections(walls, spot).first_where(found => walls[found.wall].shares_path(wall, spot))?.echo
}

// For each of the player's echoes, soonest first, the positions in the rack of the panels that give
// it, lowest first.
pub fn givers(layout: [Panel?], spot: Point) -> List<List<Int>> {
  walls = standing_walls(layout)
  soonest_first(walls, spot).map(found => sharers(layout, walls[found.wall], spot))
}

fn sharers(layout: [Panel?], wall: Wall, spot: Point) -> List<Int> {
  var indexes = List<Int>()
  for index, slot in layout {
    if slot is some(panel) and wall.shares_path(panel.wall(), spot) { indexes.push(index) }
  }

  indexes
}
