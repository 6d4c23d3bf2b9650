import random
import ./geometry { Point, Wall }

const middle = Point { x: 500, y: 350 }

fn wall(x1: Int, y1: Int, x2: Int, y2: Int) -> Wall {
  Wall { start: Point { x: x1, y: y1 }, end: Point { x: x2, y: y2 } }
}

fn heard(walls: [Wall]) -> List<(Int, Int)> {
  echoes(walls, middle).map(echo => (Int(echo.distance), Int(echo.side)))
}

const ahead = wall(300, 150, 700, 150)

test "an echo gives a wall's distance, and which side it's on" {
  expect heard([ahead]) == [(200, 0)]
  expect heard([wall(800, 200, 800, 500)]) == [(300, 90)]
  expect heard([wall(100, 500, 100, 200)]) == [(400, -90)]
  expect heard([wall(500, 150, 700, 350)]) == [(141, 45)]
}

test "a wall behind sounds like its mirror image ahead" {
  expect heard([wall(300, 550, 700, 550)]) == [(200, 0)]
  expect heard([wall(500, 550, 700, 350)]) == [(141, 45)]
}

test "a wall is silent unless the click meets it square on" {
  expect heard([wall(500, 150, 900, 150)]) == [(200, 0)]
  expect heard([wall(501, 150, 900, 150)]) == []
  expect heard([wall(100, 150, 499, 150)]) == []
}

test "a wall that's edge on, or that has no length, is silent" {
  expect heard([wall(500, 100, 500, 300)]) == []
  expect heard([wall(400, 350, 600, 350)]) == []
  expect heard([wall(200, 200, 200, 200)]) == []
}

test "a nearer wall hides a farther one, even if it's silent itself" {
  expect heard([ahead, wall(400, 250, 600, 250)]) == [(100, 0)]
  expect heard([ahead, wall(490, 300, 510, 200)]) == []
  expect heard([ahead, wall(500, 200, 500, 300)]) == []
  expect heard([ahead, wall(501, 250, 600, 250)]) == [(200, 0)]
}

test "a wall that only touches another from behind doesn't hide it" {
  expect heard([ahead, wall(500, 150, 500, 0)]) == [(200, 0)]
}

test "a wall that runs through the spot smothers the click" {
  expect heard([ahead, wall(400, 350, 600, 350)]) == []
}

test "two walls that overlap give one echo, and two that are opposite give two" {
  expect heard([ahead, wall(900, 150, 400, 150)]) == [(200, 0)]
  expect heard([ahead, wall(300, 550, 700, 550)]) == [(200, 0), (200, 0)]
}

// A coarse grid makes walls touch, overlap and line up often.
type Cell = Int where 0 <= it <= 6
type GridWall = (Cell, Cell, Cell, Cell)

fn on_grid(cells: [GridWall]) -> List<Wall> {
  cells.map(((a, b, c, d)) => wall(200 + a * 100, 50 + b * 100, 200 + c * 100, 50 + d * 100))
}

test "neither the order of the walls nor which end is first can be heard" (cells: List<GridWall>) {
  walls = on_grid(cells)
  turned = walls.reversed().map(it => Wall { start: it.end, end: it.start })
  expect heard(walls) == heard(turned)
}

// The model casts a ray at each wall's nearest point, in floats, and sees what it hits first.
fn traced(walls: [Wall], target: Wall) -> Bool {
  (ax, ay) = (F64(target.start.x - middle.x), F64(target.start.y - middle.y))
  (dx, dy) = (F64(target.end.x - target.start.x), F64(target.end.y - target.start.y))
  along = -(ax * dx + ay * dy) / (dx * dx + dy * dy)
  (x, y) = (ax + along * dx, ay + along * dy)
  -1e-9 <= along <= 1.0 + 1e-9 and x.hypot(y) > 1e-9 and not walls.any(it => stops_ray(it, x, y))
}

fn stops_ray(other: Wall, x: F64, y: F64) -> Bool {
  (ax, ay) = (F64(other.start.x - middle.x), F64(other.start.y - middle.y))
  (dx, dy) = (F64(other.end.x - other.start.x), F64(other.end.y - other.start.y))
  slant = x * dy - y * dx
  if slant.abs() > 1e-6 {
    return -1e-9 <= (ax * dy - ay * dx) / slant < 1.0 - 1e-9
      and -1e-9 <= (ax * y - ay * x) / slant <= 1.0 + 1e-9
  }

  first = (ax * x + ay * y) / (x * x + y * y)
  last = ((ax + dx) * x + (ay + dy) * y) / (x * x + y * y)
  (ax * y - ay * x).abs() < 1e-6 and max(first, last) >= -1e-9 and min(first, last) < 1.0 - 1e-9
}

test "a path is clear just when a traced ray gets through" (cells: List<GridWall>) {
  walls = on_grid(cells)
  for index, target in walls {
    expect has_clear_path(walls, index, middle) == traced(walls, target)
  }
}

// Finds a wall's nearest place by closing in on it, and gives it as measured from the spot.
fn nearest_place(target: Wall, spot: Point) -> (F64, F64) {
  (x, y) = (F64(target.start.x - spot.x), F64(target.start.y - spot.y))
  (dx, dy) = (F64(target.end.x - target.start.x), F64(target.end.y - target.start.y))
  var low = 0.0, high = 1.0
  for _ in 0..60 {
    part = (low + high) / 2.0
    is_receding = (x + part * dx) * dx + (y + part * dy) * dy > 0.0
    if is_receding { high = part } else { low = part }
  }

  (x + low * dx, y + low * dy)
}

// Generated points lean toward the floor's edges, so these come from a seed.
test "an echo has the distance and side of its wall's nearest place, from anywhere" (seed: u16) {
  var rng = random.new(seed), echo_count = 0
  while echo_count < 20 {
    target = wall(rng.below(1001), rng.below(701), rng.below(1001), rng.below(701))
    spot = Point { x: rng.below(1001), y: rng.below(701) }
    [echo] = echoes([target], spot) else continue
    echo_count += 1
    (x, y) = nearest_place(target, spot)
    distance = (x * x + y * y).sqrt()
    expect (F64(echo.distance) - distance).abs() <= 0.501
    expect (F64(echo.side) - (x / distance).asin().to_degrees()).abs() <= 0.501

    // This is where the page draws the path to.
    (drawn_x, drawn_y) = target.reach(spot)
    expect (drawn_x - x).abs() + (drawn_y - y).abs() <= 0.001
  }
}

test "a wall in the far corner is heard at its true distance" {
  expect echoes([wall(1000, 690, 990, 700)], Point { x: 300, y: 0 })
    == [Echo { distance: 983, side: 45 }]
}
