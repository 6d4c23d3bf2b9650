// What comes back from a click.
import ./geometry { Point, Wall }
import ./places { Blend, is_clear_reflection, reflect_together }

// All that an ear can tell about an echo. `distance` is to the wall, in centimeters. `side` is in
// degrees, from -90 at the left ear to 90 at the right. Two ears can't tell ahead from behind, so
// both of those are 0.
pub data Echo { distance: Distance, side: Side }

pub type Distance = Int where 0 <= it <= 1250
pub type Side = Int where -90 <= it <= 90

// An echo, with the position in the room's list of the wall that it came from.
pub data Reflection { wall: Int, echo: Echo }

// Whether a click can get to this wall and straight back.
pub fn has_clear_path(walls: [Wall], index: Int, spot: Point) -> Bool {
  require 0 <= index < walls.size
  claim never panics
  claim result == any at: Blend { is_clear_reflection(walls, walls[index], spot, at) }

  walls[index].faces(spot) and not walls.any(other => other.blocks(walls[index], spot))
}

pub fn reflections(walls: [Wall], spot: Point) -> List<Reflection> {
  claim never panics
  claim terminates

  // Each wall gives at most one echo.
  claim result.size <= walls.size
  claim every later in 0..result.size {
    every earlier in 0..later { result[earlier].wall < result[later].wall }
  }

  // It gives one only if a click can get to it and straight back.
  claim every found in result {
    0 <= found.wall < walls.size
      and (any at: Blend { is_clear_reflection(walls, walls[found.wall], spot, at) })
      and found.echo == echo_from(walls[found.wall], spot)
  }

  // No clear path goes unheard. Where walls overlap, one of them answers for both.
  claim every wall in walls {
    if any at: Blend { is_clear_reflection(walls, wall, spot, at) } {
      any found in result { reflect_together(walls[found.wall], wall, spot) }
    }
  }

  // Nor is any path heard twice.
  claim every later in 0..result.size {
    every earlier in 0..later {
      not reflect_together(walls[result[earlier].wall], walls[result[later].wall], spot)
    }
  }

  var heard = List<Reflection>()
  for index, wall in walls {
    invariant every found in heard { 0 <= found.wall < index }

    if not has_clear_path(walls, index, spot) { continue }
    if heard.any(found => walls[found.wall].shares_path(wall, spot)) { continue }
    prove reflect_together(wall, wall, spot)
    heard.push(Reflection { wall: index, echo: echo_from(wall, spot) })
  }

  heard
}

// The echoes from a spot, soonest first. Nothing in them says which wall each came from.
pub fn echoes(walls: [Wall], spot: Point) -> List<Echo> {
  claim is_permutation(result, reflections(walls, spot).map(found => found.echo))
  claim every i in 1..result.size { result[i - 1].distance <= result[i].distance }

  soonest_first(walls, spot).map(found => found.echo)
}

pub fn soonest_first(walls: [Wall], spot: Point) -> List<Reflection> {
  reflections(walls, spot).sorted_by(found => (found.echo.distance, found.echo.side))
}

fn echo_from(wall: Wall, spot: Point) -> Echo {
  require wall.start != wall.end
  claim never panics

  (x, y) = wall.reach(spot)
  Echo {
    distance: x.hypot(y).round().to_int_clamped(0, 1250),
    side: x.atan2(y.abs()).to_degrees().round().to_int_clamped(-90, 90),
  }
}
