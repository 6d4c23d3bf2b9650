import ./geometry { Point, Wall }

test "a panel snaps to the nearest 10 cm and 5 degrees" {
  expect Panel.near(400, 504, 346, 32) == Panel { length: 400, x: 500, y: 350, angle: 30 }
  expect Panel.near(400, 505, 344, 33) == Panel { length: 400, x: 510, y: 340, angle: 35 }
}

test "a panel turns right round, either way" {
  panel = Panel.near(400, 500, 350, 0)
  expect panel.turned(-5).angle == 175
  expect panel.turned(178) == panel and panel.turned(-360) == panel
}

test "a panel stops at the floor's edge, and moves off it to turn" {
  panel = Panel.near(400, 500, 350, 0).slid(9000, -9000)
  expect (panel.x, panel.y) == (800, 0)
  expect panel.turned(90).y == 200
}

test "a panel's ends are half its length from its middle" {
  expect Panel.near(400, 500, 350, 30).wall()
    == Wall { start: Point { x: 327, y: 250 }, end: Point { x: 673, y: 450 } }
}

test "a panel's wall has its middle, its length and its angle, however it's turned" {
  for length in 200..=600 by 100 {
    for angle in 0..180 by 5 {
      Wall { start, end } = Panel { length, x: 500, y: 350, angle }.wall()
      (dx, dy) = (F64(end.x - start.x), F64(end.y - start.y))
      expect (start.x + end.x, start.y + end.y) == (1000, 700)
      expect (dx.hypot(dy) - F64(length)).abs() < 1.5
      expect (dy.atan2(dx).to_degrees() - F64(angle)).abs() < 0.5
    }
  }
}
