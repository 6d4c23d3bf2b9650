// Why measuring along and across a path, as geometry does, gives the truth about places on the
// floor. Those measures are a turn and a stretch of the floor's own, so they keep blends as they
// are, and tell any two places apart.
part of geometry

// These two are `sight`, for a place between whole centimeters. They're multiplied by its scale.
spec fn aside_of(wall: Wall, spot: Point, place: Place) -> Int {
  (wall.end.x - wall.start.x) * (place.x - spot.x * place.scale)
    + (wall.end.y - wall.start.y) * (place.y - spot.y * place.scale)
}

spec fn out_of(wall: Wall, spot: Point, place: Place) -> Int {
  (dx, dy) = (wall.end.x - wall.start.x, wall.end.y - wall.start.y)
  out = dx * (place.y - spot.y * place.scale) - dy * (place.x - spot.x * place.scale)
  if dx * (wall.start.y - spot.y) - dy * (wall.start.x - spot.x) < 0 { -out } else { out }
}

spec fn depth_of(wall: Wall, spot: Point) -> Int { sight(wall, spot, wall.start).out }

// The place is where the perpendicular from the spot meets the wall's line.
spec fn is_foot(wall: Wall, spot: Point, place: Place) -> Bool {
  place.scale > 0
    and depth_of(wall, spot) > 0
    and aside_of(wall, spot, place) == 0
    and out_of(wall, spot, place) == depth_of(wall, spot) * place.scale
}

proof fn blends_are_kept(wall: Wall, spot: Point, other: Wall, at: Blend) {
  spec a = sight(wall, spot, other.start)
  spec b = sight(wall, spot, other.end)
  claim aside_of(wall, spot, place_on(other, at)) == at.on_start * a.aside + at.on_end * b.aside
  claim out_of(wall, spot, place_on(other, at)) == at.on_start * a.out + at.on_end * b.out
}

// Only a step of no length goes neither along a direction nor across it.
proof fn is_no_step(dx: Int, dy: Int, x: Int, y: Int) {
  require dx != 0 or dy != 0
  claim (dx * x + dy * y == 0 and dx * y - dy * x == 0) == (x == 0 and y == 0)

  // The step can be worked out again from its two measures.
  prove (dx * dx + dy * dy) * x == dx * (dx * x + dy * y) - dy * (dx * y - dy * x)
    and (dx * dx + dy * dy) * y == dy * (dx * x + dy * y) + dx * (dx * y - dy * x)
}

proof fn places_are_told_apart(wall: Wall, spot: Point, a: Place, b: Place) {
  require depth_of(wall, spot) > 0
  claim is_same_place(a, b)
    == (aside_of(wall, spot, a) * b.scale == aside_of(wall, spot, b) * a.scale
      and out_of(wall, spot, a) * b.scale == out_of(wall, spot, b) * a.scale)

  spec dx = wall.end.x - wall.start.x
  spec dy = wall.end.y - wall.start.y
  spec x = a.x * b.scale - b.x * a.scale
  spec y = a.y * b.scale - b.y * a.scale
  is_no_step(dx, dy, x, y)
}

proof fn reflects_at_the_foot(wall: Wall, spot: Point, at: Blend) {
  claim reflects_at(wall, spot, at) == is_foot(wall, spot, place_on(wall, at))
  claim reflects_at(wall, spot, at)
    == (depth_of(wall, spot) > 0
      and at.on_start * sight(wall, spot, wall.start).aside
          + at.on_end * sight(wall, spot, wall.end).aside
        == 0)

  spec hit = place_on(wall, at)
  blends_are_kept(wall, spot, wall, at)
  prove sight(wall, spot, wall.end).out == depth_of(wall, spot) >= 0
  if wall.start != wall.end {
    is_no_step(
      wall.end.x - wall.start.x,
      wall.end.y - wall.start.y,
      hit.x - spot.x * hit.scale,
      hit.y - spot.y * hit.scale,
    )
  }
}

proof fn faces_where_it_reflects(wall: Wall, spot: Point) {
  spec start = sight(wall, spot, wall.start)
  spec end = sight(wall, spot, wall.end)
  claim (start.out > 0 and start.aside <= 0 <= end.aside)
    == any at: Blend { reflects_at(wall, spot, at) }

  spec dx = wall.end.x - wall.start.x
  spec dy = wall.end.y - wall.start.y
  if start.out > 0 { is_no_step(dx, dy, dx, dy) }
  prove if start.out > 0 { start.aside < end.aside }
  if start.out > 0 and start.aside <= 0 <= end.aside {
    spec at = Blend { on_start: end.aside, on_end: -start.aside }
    reflects_at_the_foot(wall, spot, at)
  } else {
    prove every at: Blend { not reflects_at(wall, spot, at) } by {
      reflects_at_the_foot(wall, spot, at)
    }
  }
}

// What it takes for a place to be a given part of the way along the path to a wall.
proof fn lies_on_path(wall: Wall, spot: Point, foot: Place, place: Place, on_path: Blend) {
  require is_foot(wall, spot, foot)
  claim is_same_place(place, place_toward(spot, foot, on_path))
    == (aside_of(wall, spot, place) == 0
      and out_of(wall, spot, place) * (on_path.on_start + on_path.on_end)
        == on_path.on_end * depth_of(wall, spot) * place.scale)

  spec there = place_toward(spot, foot, on_path)
  spec whole = on_path.on_start + on_path.on_end
  places_are_told_apart(wall, spot, place, there)
  prove aside_of(wall, spot, there) == 0
  prove there.scale == whole * foot.scale and there.scale > 0
  prove out_of(wall, spot, there) == on_path.on_end * depth_of(wall, spot) * foot.scale
  cancel(
    out_of(wall, spot, place) * whole,
    on_path.on_end * depth_of(wall, spot) * place.scale,
    foot.scale,
  )
}

proof fn cancel(a: Int, b: Int, factor: Int) {
  require factor > 0
  claim (a * factor == b * factor) == (a == b)
}

proof fn meets_where_it_is_in_the_way(other: Wall, wall: Wall, spot: Point, foot: Place) {
  require is_foot(wall, spot, foot)

  spec a = sight(wall, spot, other.start)
  spec b = sight(wall, spot, other.end)
  spec depth = depth_of(wall, spot)
  claim is_in_the_way(other, spot, foot) == any at: Blend { is_on_path(a, b, depth, at) }

  prove every at: Blend {
    if is_on_path(a, b, depth, at) { is_in_the_way(other, spot, foot) }
  } by {
    spec place = place_on(other, at)
    spec out = out_of(wall, spot, place)
    blends_are_kept(wall, spot, other, at)
    spec on_path = Blend { on_start: depth * place.scale - out, on_end: out }
    lies_on_path(wall, spot, foot, place, on_path)
  }

  prove every at: Blend {
    every on_path: Blend {
      if on_path.on_start > 0
          and is_same_place(place_on(other, at), place_toward(spot, foot, on_path)) {
        is_on_path(a, b, depth, at)
      }
    }
  } by {
    spec place = place_on(other, at)
    lies_on_path(wall, spot, foot, place, on_path)
    is_short_of(out_of(wall, spot, place), depth * place.scale, on_path)
  }
}

proof fn is_short_of(part: Int, whole: Int, at: Blend) {
  require whole > 0, at.on_start > 0, part * (at.on_start + at.on_end) == at.on_end * whole
  claim 0 <= part < whole
}

proof fn blocks_where_it_is_in_the_way(other: Wall, wall: Wall, spot: Point) {
  spec a = sight(wall, spot, other.start)
  spec b = sight(wall, spot, other.end)
  spec depth = depth_of(wall, spot)
  spec is_met = any on_other: Blend { is_on_path(a, b, depth, on_other) }
  claim every at: Blend {
    if reflects_at(wall, spot, at) {
      depth > 0 and is_in_the_way(other, spot, place_on(wall, at)) == is_met
    }
  } by {
    reflects_at_the_foot(wall, spot, at)
    meets_where_it_is_in_the_way(other, wall, spot, place_on(wall, at))
  }
}

// Two directions are at right angles to one path just when they're parallel.
proof fn are_parallel(ux: Int, uy: Int, vx: Int, vy: Int, x: Int, y: Int) {
  require vx != 0 or vy != 0, x != 0 or y != 0, vx * x + vy * y == 0
  claim (ux * x + uy * y == 0) == (ux * vy - uy * vx == 0)
}

proof fn has_one_foot(wall: Wall, spot: Point, foot: Place, place: Place) {
  require is_foot(wall, spot, foot), place.scale > 0
  claim is_same_place(foot, place) == is_foot(wall, spot, place)

  places_are_told_apart(wall, spot, foot, place)
  cancel(out_of(wall, spot, place), depth_of(wall, spot) * place.scale, foot.scale)
}

spec fn is_in_line(wall: Wall, other: Wall, spot: Point) -> Bool {
  sight(wall, spot, other.start).out == depth_of(wall, spot)
    and sight(wall, spot, other.end).out == depth_of(wall, spot)
}

proof fn meet_if_in_line(wall: Wall, other: Wall, spot: Point, on_wall: Blend, on_other: Blend) {
  require reflects_at(wall, spot, on_wall), reflects_at(other, spot, on_other)
  claim is_same_place(place_on(wall, on_wall), place_on(other, on_other))
    == is_in_line(wall, other, spot)

  spec hit = place_on(other, on_other)
  spec a = sight(wall, spot, other.start)
  spec b = sight(wall, spot, other.end)
  reflects_at_the_foot(wall, spot, on_wall)
  has_one_foot(wall, spot, place_on(wall, on_wall), hit)
  are_parallel(
    wall.end.x - wall.start.x,
    wall.end.y - wall.start.y,
    other.end.x - other.start.x,
    other.end.y - other.start.y,
    hit.x - spot.x * hit.scale,
    hit.y - spot.y * hit.scale,
  )
  prove if a.out == b.out { out_of(wall, spot, hit) == a.out * hit.scale }
  cancel(a.out, depth_of(wall, spot), hit.scale)
}

proof fn shares_where_both_reflect(wall: Wall, other: Wall, spot: Point) {
  claim reflect_together(wall, other, spot)
    == ((any at: Blend { reflects_at(wall, spot, at) })
      and (any at: Blend { reflects_at(other, spot, at) })
      and is_in_line(wall, other, spot))

  prove every on_wall: Blend {
    every on_other: Blend {
      if reflects_at(wall, spot, on_wall) and reflects_at(other, spot, on_other) {
        is_same_place(place_on(wall, on_wall), place_on(other, on_other))
          == is_in_line(wall, other, spot)
      }
    }
  } by {
    meet_if_in_line(wall, other, spot, on_wall, on_other)
  }
}

// A spot is on a wall if it's on the wall's line and between its ends. The blend that gives it
// weighs each end by how far off the other is.
proof fn is_on_wall_between_ends(wall: Wall, spot: Point) {
  spec start = sight(wall, spot, wall.start)
  spec end = sight(wall, spot, wall.end)
  spec here = Place { x: spot.x, y: spot.y, scale: 1 }
  spec is_between = start.out == 0 and start.aside <= 0 <= end.aside
  claim is_on_wall(wall, spot)
    == if wall.start == wall.end { wall.start == spot } else { is_between }

  spec dx = wall.end.x - wall.start.x
  spec dy = wall.end.y - wall.start.y
  if wall.start == wall.end {
    prove is_same_place(place_on(wall, Blend { on_start: 1, on_end: 0 }), here)
      == (wall.start == spot)
  } else {
    is_no_step(dx, dy, dx, dy)
    prove start.aside < end.aside
    if is_between {
      reaches_spot(wall, spot, Blend { on_start: end.aside, on_end: -start.aside })
    } else {
      prove every at: Blend { not is_same_place(place_on(wall, at), here) } by {
        reaches_spot(wall, spot, at)
      }
    }
  }
}

proof fn reaches_spot(wall: Wall, spot: Point, at: Blend) {
  require wall.start != wall.end

  spec start = sight(wall, spot, wall.start)
  spec end = sight(wall, spot, wall.end)
  spec place = place_on(wall, at)
  claim is_same_place(place, Place { x: spot.x, y: spot.y, scale: 1 })
    == (start.out == 0 and at.on_start * start.aside + at.on_end * end.aside == 0)

  blends_are_kept(wall, spot, wall, at)
  is_no_step(
    wall.end.x - wall.start.x,
    wall.end.y - wall.start.y,
    place.x - spot.x * place.scale,
    place.y - spot.y * place.scale,
  )
}
