// What a clear reflected path is, said of exact places on the floor. None of this runs. It's what
// the claims in geometry and echoes are stated in, so it uses none of their arithmetic.
import ./geometry { Point, Wall }

// A place is at (x / scale, y / scale), so it may lie between whole centimeters.
pub spec data Place { x: Int, y: Int, scale: Int }

// Every place on a line between two ends is a blend of them, with some weight on each.
pub spec data Blend { on_start: Int, on_end: Int }
  where on_start >= 0 and on_end >= 0 and on_start + on_end > 0

pub spec fn is_same_place(a: Place, b: Place) -> Bool {
  a.x * b.scale == b.x * a.scale and a.y * b.scale == b.y * a.scale
}

pub spec fn place_on(wall: Wall, at: Blend) -> Place {
  Place {
    x: at.on_start * wall.start.x + at.on_end * wall.end.x,
    y: at.on_start * wall.start.y + at.on_end * wall.end.y,
    scale: at.on_start + at.on_end,
  }
}

pub spec fn is_on_wall(wall: Wall, point: Point) -> Bool {
  any at: Blend {
    is_same_place(place_on(wall, at), Place { x: point.x, y: point.y, scale: 1 })
  }
}

// A place on the straight path from the spot to `goal`.
pub spec fn place_toward(spot: Point, goal: Place, at: Blend) -> Place {
  Place {
    x: at.on_start * spot.x * goal.scale + at.on_end * goal.x,
    y: at.on_start * spot.y * goal.scale + at.on_end * goal.y,
    scale: (at.on_start + at.on_end) * goal.scale,
  }
}

// The path from the spot to this part of the wall meets it at a right angle, so a click bounces
// straight back. Both the wall and the path have to have some length.
pub spec fn reflects_at(wall: Wall, spot: Point, at: Blend) -> Bool {
  hit = place_on(wall, at)
  (x, y) = (hit.x - spot.x * hit.scale, hit.y - spot.y * hit.scale)
  (dx, dy) = (wall.end.x - wall.start.x, wall.end.y - wall.start.y)
  (x != 0 or y != 0) and (dx != 0 or dy != 0) and x * dx + y * dy == 0
}

// Some place on the wall is also on the path from the spot to `goal`, short of the goal itself.
pub spec fn is_in_the_way(wall: Wall, spot: Point, goal: Place) -> Bool {
  any on_wall: Blend {
    any on_path: Blend {
      on_path.on_start > 0
        and is_same_place(place_on(wall, on_wall), place_toward(spot, goal, on_path))
    }
  }
}

// A click gets to this part of the wall and straight back, with none of `walls` in its way.
pub spec fn is_clear_reflection(walls: [Wall], wall: Wall, spot: Point, at: Blend) -> Bool {
  reflects_at(wall, spot, at)
    and every other in walls { not is_in_the_way(other, spot, place_on(wall, at)) }
}

// Both walls reflect the click from one and the same place.
pub spec fn reflect_together(a: Wall, b: Wall, spot: Point) -> Bool {
  any on_a: Blend {
    any on_b: Blend {
      reflects_at(a, spot, on_a)
        and reflects_at(b, spot, on_b)
        and is_same_place(place_on(a, on_a), place_on(b, on_b))
    }
  }
}
