// The floor, its walls, and the path that a click takes to a wall and back. Lengths are whole
// centimeters, so whether a path is clear never depends on rounding.
import ./places {
  Blend, Place, is_in_the_way, is_on_wall, is_same_place, place_on, place_toward, reflect_together,
  reflects_at,
}

part proofs/geometry

pub const floor_width = 1000
pub const floor_depth = 700

// x runs to the right. y runs down the screen, and the listener always faces up it.
pub data Point { x: Int, y: Int } where 0 <= x <= floor_width and 0 <= y <= floor_depth

pub data Wall { start: Point, end: Point }

// A click comes back to the listener only if it meets a wall square on. So its path is the
// perpendicular from the spot to the wall, and a place is best described in that path's terms:
// `aside` is how far it is off the path, and `out` is how far along. Both are multiplied by the
// wall's length, which keeps them whole.
data Sighting { aside: Scaled, out: Scaled }

// No product of two distances on the floor is as large as this.
type Scaled = Int where -2_000_000 <= it <= 2_000_000

fn sight(wall: Wall, spot: Point, point: Point) -> Sighting {
  (dx, dy) = (wall.end.x - wall.start.x, wall.end.y - wall.start.y)
  (x, y) = (point.x - spot.x, point.y - spot.y)
  out = dx * y - dy * x
  is_flipped = dx * (wall.start.y - spot.y) - dy * (wall.start.x - spot.x) < 0
  Sighting { aside: dx * x + dy * y, out: if is_flipped { -out } else { out } }
}

// Whether the perpendicular from the spot lands on the wall, ends included. A wall that's edge on
// to the spot has no face to reflect from.
pub fn Wall.faces(self, spot: Point) -> Bool {
  claim result == any at: Blend { reflects_at(self, spot, at) }

  proof faces_where_it_reflects(self, spot)
  start = sight(self, spot, @start)
  start.out > 0 and start.aside <= 0 <= sight(self, spot, @end).aside
}

// Whether this wall touches the path from the spot to `target`, anywhere short of the target.
pub fn Wall.blocks(self, target: Wall, spot: Point) -> Bool {
  claim every at: Blend {
    if reflects_at(target, spot, at) { result == is_in_the_way(self, spot, place_on(target, at)) }
  }

  proof blocks_where_it_is_in_the_way(self, target, spot)
  depth = sight(target, spot, target.start).out
  depth > 0 and meets_path(sight(target, spot, @start), sight(target, spot, @end), depth)
}

// The share of that path that a click gets along before this wall stops it, if it does.
pub fn Wall.stops_at(self, target: Wall, spot: Point) -> F64? {
  if not @blocks(target, spot) { return none }
  (a, b) = (sight(target, spot, @start), sight(target, spot, @end))
  (on_a, on_b) = weights_at_line(a, b)
  F64(on_a * a.out + on_b * b.out) / F64(sight(target, spot, target.start).out * (on_a + on_b))
}

// Whether the spot is on this wall, ends included.
pub fn Wall.runs_through(self, spot: Point) -> Bool {
  claim result == is_on_wall(self, spot)

  proof is_on_wall_between_ends(self, spot)
  if @start == @end { return @start == spot }
  start = sight(self, spot, @start)
  start.out == 0 and start.aside <= 0 <= sight(self, spot, @end).aside
}

// This blend of a and b is on the path, and short of `depth`.
spec fn is_on_path(a: Sighting, b: Sighting, depth: Int, at: Blend) -> Bool {
  at.on_start * a.aside + at.on_end * b.aside == 0
    and 0 <= at.on_start * a.out + at.on_end * b.out < depth * (at.on_start + at.on_end)
}

fn meets_path(a: Sighting, b: Sighting, depth: Scaled) -> Bool {
  require depth > 0

  // This is true just when some point of the segment is on the path.
  claim result == any at: Blend { is_on_path(a, b, depth, at) }

  if min(a.aside, b.aside) > 0 or max(a.aside, b.aside) < 0 { return false }
  (on_a, on_b) = weights_at_line(a, b)
  is_met = 0 <= on_a * a.out + on_b * b.out < depth * (on_a + on_b)
  prove is_met == is_on_path(a, b, depth, Blend { on_start: on_a, on_end: on_b })
  is_met
}

// The point where a segment crosses the path's line. If it lies along that line, this is its
// nearest point to the spot.
fn weights_at_line(a: Sighting, b: Sighting) -> (Int, Int) {
  if a.aside != b.aside { return (b.aside.abs(), a.aside.abs()) }
  if min(a.out, b.out) < 0 < max(a.out, b.out) { return (b.out.abs(), a.out.abs()) }
  if a.out.abs() <= b.out.abs() { (1, 0) } else { (0, 1) }
}

// Whether a click meets both walls square on at the same point, as it does where two overlap.
pub fn Wall.shares_path(self, other: Wall, spot: Point) -> Bool {
  claim result == reflect_together(self, other, spot)

  proof shares_where_both_reflect(self, other, spot)
  depth = sight(self, spot, @start).out
  @faces(spot)
    and other.faces(spot)
    and sight(self, spot, other.start).out == depth
    and sight(self, spot, other.end).out == depth
}

// Where a click from the spot meets the wall's line, measured from the spot.
pub fn Wall.reach(self, spot: Point) -> (F64, F64) {
  require @start != @end

  (dx, dy) = (@end.x - @start.x, @end.y - @start.y)
  scale = F64(dx * (@start.y - spot.y) - dy * (@start.x - spot.x)) / F64(dx * dx + dy * dy)
  (F64(-dy) * scale, F64(dx) * scale)
}

// How far (x, y) is from the nearest part of the line that runs from (0, 0) to (dx, dy).
pub fn gap_to_line(x: F64, y: F64, dx: F64, dy: F64) -> F64 {
  along = ((x * dx + y * dy) / (dx * dx + dy * dy)).clamp(0.0, 1.0)
  (x - along * dx).hypot(y - along * dy)
}
