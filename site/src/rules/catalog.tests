import codec
import sha256
import ./fairness
import ./geometry { Point }
import ./panel { Panel }
import ./room { Room }

test "every room is fair, and isn't matched by an empty floor" {
  set_time_limit(120s)
  for number in 1..=last_number {
    numbered = room(number)
    expect fairness.is_fair(numbered)
    expect not numbered.accepts([])
  }
}

test "a number always gives the same room, which saved attempts and links rely on" {
  expect room(1).title == "One wall" and room(8).title == "The crooked house"
  expect room(9).panels.map(it => (it.x, it.y, Int(it.angle)))
    == [(520, 140, 15), (770, 480, 135), (130, 430, 70)]
  expect room(9) != room(10)
}

// All that a saved bench or a link depends on. A room's note is left out, so it can be reworded.
fn outline(number: RoomNumber) -> List<Text> {
  it = room(number)
  [it.title, it.spots.map(spot => "{spot.x},{spot.y}").join(" ")]
    + it.panels.map(panel => "{panel.length} cm at {panel.x},{panel.y} turned {panel.angle}")
}

test "a grown room keeps its name, its spots and its panels" {
  expect outline(12) == [
    "The hollow pantry",
    "360,430 500,280 610,350",
    "300 cm at 790,280 turned 60",
    "300 cm at 760,570 turned 145",
    "300 cm at 320,530 turned 40",
    "300 cm at 60,310 turned 85",
    "300 cm at 450,140 turned 5",
  ]
}

fn fingerprint(first: RoomNumber, last: RoomNumber) -> Text {
  var outlines = ""
  for number in first..=last { outlines.add("{number}: {outline(number).join("; ")}\n") }
  codec.hex(sha256.sha256(outlines)[..8])
}

// If this fails, people's links and saved benches would open on other rooms. Don't update the
// fingerprints. Give the new rooms new numbers.
test "none of the 999 rooms has changed" {
  set_time_limit(120s)
  expect fingerprint(1, 8) == "3e8929a21b2a1960"
  expect fingerprint(9, 999) == "430cc1ba8db405f3"
}

test "a grown room's note is true" {
  set_time_limit(120s)
  for number in 9..=last_number {
    grown = room(number)
    expect grown.note
      == "It has {grown.panels.size} walls, and each can be heard from at least two spots."
    for index in 0..grown.panels.size { expect fairness.listener_count(grown, index) >= 2 }
  }
}

fn with_walls(panels: [Panel]) -> Room {
  spots = [Point { x: 400, y: 300 }, Point { x: 500, y: 400 }, Point { x: 600, y: 350 }]
  Room { title: "", note: "", spots, panels }
}

test "a room isn't fair if it's silent, cramped, blurred, tangled, or has a wall that nobody hears" {
  ahead = Panel.near(400, 500, 100, 0)
  expect fairness.is_fair(with_walls([ahead]))
  expect not fairness.is_fair(with_walls([]))
  expect not fairness.is_fair(with_walls([Panel.near(400, 500, 240, 0)]))
  expect not fairness.is_fair(with_walls([ahead, Panel.near(400, 500, 620, 0)]))
  expect fairness.is_fair(with_walls([ahead, Panel.near(400, 700, 250, 90)]))
  expect not fairness.is_fair(with_walls([ahead, Panel.near(400, 690, 250, 90)]))
  expect not fairness.is_fair(with_walls([ahead, Panel.near(400, 500, 50, 0)]))
}
