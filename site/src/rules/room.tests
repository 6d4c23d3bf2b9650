import ./geometry { Point }
import ./panel { Panel }
import ./tour

const one_wall = tour.rooms[0]
const screen = tour.rooms[5]

test "a room is accepted if it's within earshot of right" {
  expect one_wall.accepts([Panel.near(500, 790, 300, 90)])
  expect not one_wall.accepts([Panel.near(500, 800, 350, 90)])
  expect not one_wall.accepts([])
}

test "matching from two spots of three isn't enough" (missed: Spot) {
  var room = copy one_wall
  room.spots[Int(missed)] = Point { x: 400, y: 120 }
  built = [Panel.near(500, 760, 400, 90)]
  expect Spot.all.filter(spot => not room.compare(built, spot).is_match()) == [missed]
  expect not room.accepts(built)
}

test "a room of another shape is accepted if it sounds the same" {
  // Only C hears the screen, 80 cm ahead. One that's 80 cm behind hides the back wall, at 280 cm,
  // and uncovers the front one, at 260.
  expect screen.accepts(screen.panels[..3] + [Panel.near(200, 580, 420, 0)])

  // Sliding the far wall away from C does the screen's job of hiding it.
  other = [
    Panel.near(600, 300, 80, 0),
    screen.panels[1],
    screen.panels[2],
    Panel.near(200, 660, 260, 0),
  ]
  expect screen.accepts(other)
}

test "a wall's mirror image is accepted if no spot can tell them apart" {
  spots = [Point { x: 300, y: 350 }, Point { x: 500, y: 350 }, Point { x: 700, y: 350 }]
  room = Room { title: "", note: "", spots, panels: [Panel.near(500, 500, 100, 0)] }
  expect room.accepts([Panel.near(500, 500, 600, 0)])
}

test "it doesn't matter which panel stands where" {
  for room in tour.rooms { expect room.accepts(room.panels.reversed()) }
}

test "an extra panel spoils a match only if it can be heard" {
  expect one_wall.accepts(one_wall.panels + [Panel.near(200, 900, 350, 90)])
  expect not one_wall.accepts(one_wall.panels + [Panel.near(200, 100, 350, 90)])
}
