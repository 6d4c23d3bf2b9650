// What makes a hidden room fit to be found by ear.
import ./echoes { Echo, reflections }
import ./geometry { Point, Wall, gap_to_line }
import ./panel { walls_of }
import ./room { Room, Spot }

// Echoes from walls this many centimeters apart arrive about a tenth of a second apart.
const least_echo_gap = 40
const elbow_room = 70.0

pub fn is_fair(room: Room) -> Bool {
  walls = walls_of(room.panels)
  for index, wall in walls {
    if room.spots.any(spot => gap_to(wall, spot) < elbow_room) { return false }
    if walls[..index].any(other => cross(wall, other)) { return false }
    if listener_count(room, index) == 0 { return false }
  }

  Spot.all.all(spot => are_distinct(room.echoes_of(room.panels, spot)))
}

// How many spots hear the wall at this position.
pub fn listener_count(room: Room, index: Int) -> Int {
  walls = walls_of(room.panels)
  room.spots.count(spot => reflections(walls, spot).any(found => found.wall == index))
}

fn are_distinct(heard: [Echo]) -> Bool {
  for i in 1..heard.size {
    if heard[i].distance < heard[i - 1].distance + least_echo_gap { return false }
  }

  not heard.is_empty()
}

// The distance from a point to the nearest part of a wall.
fn gap_to(wall: Wall, point: Point) -> F64 {
  (dx, dy) = (F64(wall.end.x - wall.start.x), F64(wall.end.y - wall.start.y))
  (x, y) = (F64(point.x - wall.start.x), F64(point.y - wall.start.y))
  gap_to_line(x, y, dx, dy)
}

// Walls may meet, as in a corner, but not pass through each other.
fn cross(a: Wall, b: Wall) -> Bool {
  turn(a, b.start) * turn(a, b.end) < 0 and turn(b, a.start) * turn(b, a.end) < 0
}

// The sign says which side of the wall the point is on.
fn turn(wall: Wall, point: Point) -> Int {
  (wall.end.x - wall.start.x) * (point.y - wall.start.y)
    - (wall.end.y - wall.start.y) * (point.x - wall.start.x)
}
