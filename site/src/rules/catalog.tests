import ./fairness
import ./geometry { Point }
import ./panel { Panel }
import ./room { Room }

test "every room is fair, and isn't matched by an empty floor" {
  set_time_limit(120s)
  for number in 1..=last_number {
    hidden = room(number)
    expect fairness.is_fair(hidden)
    expect not hidden.accepts([])
  }
}

test "a number always gives the same room, which saved attempts and links rely on" {
  expect room(1).title == "One wall" and room(8).title == "The crooked house"
  expect room(9).panels.map(it => (it.x, it.y, Int(it.angle)))
    == [(520, 140, 15), (770, 480, 135), (130, 430, 70)]
  expect room(9) != room(10)
}

fn with_walls(panels: [Panel]) -> Room {
  spots = [Point { x: 400, y: 300 }, Point { x: 500, y: 400 }, Point { x: 600, y: 350 }]
  Room { title: "", note: "", spots, panels }
}

test "a room isn't fair if it's silent, cramped, blurred, tangled, or has a wall that nobody hears" {
  ahead = Panel.near(400, 500, 100, 0)
  expect fairness.is_fair(with_walls([ahead]))
  expect not fairness.is_fair(with_walls([]))
  expect not fairness.is_fair(with_walls([Panel.near(400, 500, 240, 0)]))
  expect not fairness.is_fair(with_walls([ahead, Panel.near(400, 500, 620, 0)]))
  expect fairness.is_fair(with_walls([ahead, Panel.near(400, 700, 250, 90)]))
  expect not fairness.is_fair(with_walls([ahead, Panel.near(400, 690, 250, 90)]))
  expect not fairness.is_fair(with_walls([ahead, Panel.near(400, 500, 50, 0)]))
}
