// Why a panel on the bench gives no echo.
import ./geometry { Point, Wall }
import ./layout { standing_walls, wall_at }
import ./panel { Panel }
import ./places {
  Blend, Place, is_clear_reflection, is_in_the_way, is_on_wall, is_same_place, place_on,
  place_toward, reflects_at,
}

// Each Int is the position in the rack of the panel that's to blame.
pub type Silence = runs_through(Int) | faces_away | blocked_by(Int)

spec fn covers_spot(slot: Panel?, spot: Point) -> Bool {
  slot is some(panel) and is_on_wall(panel.wall(), spot)
}

spec fn obstructs(slot: Panel?, target: Wall, spot: Point) -> Bool {
  slot is some(panel) and any at: Blend {
    reflects_at(target, spot, at) and is_in_the_way(panel.wall(), spot, place_on(target, at))
  }
}

// `target` is the wall of one of the layout's panels.
pub fn why_silent(layout: [Panel?], target: Wall, spot: Point) -> Silence? {
  // A panel that can be heard is never called silent, and a silent one always has a reason.
  claim (result is none) == any at: Blend {
    is_clear_reflection(standing_walls(layout), target, spot, at)
  }

  // The reason is true, it's the first that applies, and no lower-numbered panel would do.
  spec is_covered = any slot in layout { covers_spot(slot, spot) }
  claim match result {
    some(:runs_through(index)) => 0 <= index < layout.size
      and covers_spot(layout[index], spot)
      and every lower in 0..index { not covers_spot(layout[lower], spot) }
    some(:faces_away) => not is_covered and every at: Blend { not reflects_at(target, spot, at) }
    some(:blocked_by(index)) => not is_covered
      and 0 <= index < layout.size
      and obstructs(layout[index], target, spot)
      and every lower in 0..index { not obstructs(layout[lower], target, spot) }
    none => true
  }

  if layout.find_where(slot => slot is some(it) and it.wall().runs_through(spot)) is some(index) {
    spec through = wall_at(layout, index) else target
    prove standing_walls(layout).has(through)
    prove every at: Blend { is_in_the_way(through, spot, place_on(target, at)) } by {
      smothers(through, spot, place_on(target, at))
    }

    return :runs_through(index)
  }

  if not target.faces(spot) { return :faces_away }
  :blocked_by(try layout.find_where(slot => slot is some(it) and it.wall().blocks(target, spot)))
}

// Where the path to a wall is first stopped, measured from the spot. The panel that stops it
// needn't be the one that's blamed.
pub fn first_stop(layout: [Panel?], target: Wall, spot: Point) -> (F64, F64)? {
  share = try standing_walls(layout).filter_map(other => other.stops_at(target, spot)).min()
  (x, y) = target.reach(spot)
  (x * share, y * share)
}

// Every path starts at the spot, so a wall that runs through it is in the way of them all.
proof fn smothers(wall: Wall, spot: Point, goal: Place) {
  claim if is_on_wall(wall, spot) { is_in_the_way(wall, spot, goal) }

  spec outset = Blend { on_start: 1, on_end: 0 }
  prove every at: Blend {
    if is_same_place(place_on(wall, at), Place { x: spot.x, y: spot.y, scale: 1 }) {
      is_same_place(place_on(wall, at), place_toward(spot, goal, outset))
    }
  }
}
