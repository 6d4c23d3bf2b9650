import random
import ./layout { wall_at }

const middle = Point { x: 500, y: 400 }

fn flat(x: Int, y: Int) -> Panel? { Panel.near(200, x, y, 0) }

fn upright(x: Int, y: Int) -> Panel? { Panel.near(200, x, y, 90) }

// The last panel is the chosen one.
fn chosen(layout: [Panel?]) -> Wall {
  wall_at(layout, layout.size - 1) else panic("it's in the rack")
}

fn reason(layout: [Panel?]) -> Silence? { why_silent(layout, chosen(layout), middle) }

fn stop(layout: [Panel?]) -> (Int, Int)? {
  (x, y) = try first_stop(layout, chosen(layout), middle)
  (x.round().to_int_clamped(), y.round().to_int_clamped())
}

test "a panel that's heard has no reason, even if it shares its echo or is touched from behind" {
  layout = [each(none, flat(500, 200), upright(500, 100)), flat(500, 200)]
  expect reason(layout) is none and stop(layout) is none
}

test "a panel through the spot comes first, even by its very end, and may be the chosen one" {
  expect reason([flat(500, 300), none, flat(600, 400), flat(900, 200)]) == :runs_through(2)
  expect reason([upright(500, 500), flat(500, 400)]) == :runs_through(0)
  expect reason([none, flat(500, 400)]) == :runs_through(1)
  expect reason([flat(610, 400), flat(500, 200)]) is none
}

test "a panel that doesn't face the spot isn't called blocked" {
  expect reason([flat(500, 300), flat(610, 200)]) == :faces_away
  expect reason([upright(500, 200)]) == :faces_away
}

test "the lowest-numbered panel in the way is blamed, but the path ends at the nearest" {
  layout = [none, flat(500, 200), flat(500, 330), flat(500, 100)]
  expect reason(layout) == :blocked_by(1) and stop(layout) == (0, -70)
}

test "a panel that lies along the path stops it at its nearer end" {
  expect stop([upright(500, 250), flat(500, 100)]) == (0, -50)
  expect stop([upright(500, 550), flat(500, 700)]) == (0, 50)
}

// The first place on a path where it crosses a wall, as a share of the path. This is in floats, and
// knows nothing of walls that lie along the path.
fn crossing(other: Wall, x: F64, y: F64) -> F64? {
  (ax, ay) = (F64(other.start.x - middle.x), F64(other.start.y - middle.y))
  (dx, dy) = (F64(other.end.x - other.start.x), F64(other.end.y - other.start.y))
  slant = x * dy - y * dx
  (share, along) = ((ax * dy - ay * dx) / slant, (ax * y - ay * x) / slant)
  if -1e-9 <= share < 1.0 - 1e-9 and -1e-9 <= along <= 1.0 + 1e-9 { share } else { none }
}

test "a blocked path ends where a traced ray first meets a panel" (seed: u16) {
  var rng = random.new(seed), blocked = 0
  while blocked < 5 {
    layout =
      List.filled_by(6, _ => some(Panel.near(400, rng.below(1000), rng.below(700), rng.below(180))))
    if reason(layout) is not some(:blocked_by(_)) { continue }
    (x, y) = chosen(layout).reach(middle)
    is_along = standing_walls(layout)
      .any(it => (x * F64(it.end.y - it.start.y) - y * F64(it.end.x - it.start.x)).abs() < 1e-6)
    if is_along { continue }
    blocked += 1
    share =
      standing_walls(layout).filter_map(it => crossing(it, x, y)).min() else panic("it's clear")
    end = first_stop(layout, chosen(layout), middle) else panic("it isn't stopped")
    expect (end.0 - share * x).abs() + (end.1 - share * y).abs() < 0.001
  }
}
