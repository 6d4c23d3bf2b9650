import ./tour

const corner = tour.rooms[1]
const crooked_house = tour.rooms[7]

fn flat(y: Int) -> Panel? { Panel.near(500, 500, y, 0) }

fn distances(heard: [Echo]) -> List<Int> { heard.map(echo => Int(echo.distance)) }

// What the player's room gives back at the corner's spot C, which is 4.6 m down.
fn from_c(layout: [Panel?], chosen: Int?) -> List<Int> {
  distances(returns(corner, layout, :c, 1, chosen).built)
}

test "the dark room's echoes are numbered from the nearest, and past the last there's none" {
  heard = List.filled_by(7, pick => distances(returns(crooked_house, [], :a, pick, none).hidden))
  expect heard == [[121, 196, 338, 407, 489], [121], [196], [338], [407], [489], []]
}

test "the player's room gives the chosen panel's echo, whichever others are in the rack" {
  layout = [none, flat(180), none, flat(600)]
  expect from_c(layout, 1) == [280] and from_c(layout, 3) == [140]
  expect from_c(layout, each(none, some(0), some(2))) == []
  expect distances(returns(corner, layout, :c, all_echoes, 1).built) == [140, 280]
}

test "another panel still blocks the chosen one" {
  expect from_c([flat(180), flat(150)], 1) == []
  expect from_c([flat(180), flat(460)], 0) == []
}

test "panels that share an echo each give it" {
  expect from_c([flat(180), Panel.near(300, 400, 180, 0)], each(0, 1)) == [280]
}
