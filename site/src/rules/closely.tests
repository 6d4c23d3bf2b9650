import ./silence { why_silent }
import ./tour

const corner = tour.rooms[1]
const crooked_house = tour.rooms[7]

fn flat(y: Int) -> Panel? { Panel.near(500, 500, y, 0) }

fn distances(heard: [Echo]) -> List<Int> { heard.map(echo => Int(echo.distance)) }

// What the player's room gives back at the corner's spot C, which is 4.6 m down.
fn from_c(layout: [Panel?], chosen: Int?) -> List<Int> {
  distances(returns(corner, layout, :c, 1, chosen).built)
}

test "the dark room's echoes are numbered from the nearest, and past the last there's none" {
  heard = List.filled_by(7, pick => distances(returns(crooked_house, [], :a, pick, none).hidden))
  expect heard == [[121, 196, 338, 407, 489], [121], [196], [338], [407], [489], []]
}

test "the player's room gives the chosen panel's echo, whichever others are in the rack" {
  layout = [none, flat(180), none, flat(600)]
  expect from_c(layout, 1) == [280] and from_c(layout, 3) == [140]
  expect from_c(layout, each(none, some(0), some(2))) == []
  expect distances(returns(corner, layout, :c, all_echoes, 1).built) == [140, 280]
}

test "another panel still blocks the chosen one" {
  expect from_c([flat(180), flat(150)], 1) == []
  expect from_c([flat(180), flat(460)], 0) == []
}

test "panels that share an echo each give it" {
  expect from_c([flat(180), Panel.near(300, 400, 180, 0)], each(0, 1)) == [280]
}

test "each echo is put down to the panels that give it, in the order that the echoes come" {
  layout = [none, flat(180), flat(600), none, flat(180), flat(100)]
  expect givers(layout, corner.place_of(:c)) == [[2], [1, 4]]
}

test "two panels that sound the same from ahead and behind keep their own numbers" {
  expect givers([flat(560), flat(360)], corner.place_of(:c)) == [[0], [1]]
}

// A coarse grid makes panels overlap, mirror and block each other often.
type Cell = Int where 0 <= it <= 3

test "a panel is named for an echo just when it gives that echo alone, and is never called silent" (
  cells: [(Cell, Cell, Cell)?; 6],
) {
  layout = cells.map(
    cell => cell.map(((x, y, turn)) => Panel.near(400, 280 + 100 * x, 260 + 100 * y, 45 * turn))
  )
  for spot in Spot.all {
    place = corner.place_of(spot)
    (whole, named) = (corner.echoes_of(standing(layout), spot), givers(layout, place))
    expect named.size == whole.size and named.all(panels => not panels.is_empty())
    for index in 0..6 {
      heard = returns(corner, layout, spot, 1, index).built
      expect heard
        == if named.find_where(it => it.has(index)) is some(at) { [whole[at]] } else { [] }
      if wall_at(layout, index) is some(wall) {
        expect heard.is_empty() == (why_silent(layout, wall, place) is not none)
      }
    }
  }
}
