// Every room has a number. After the tour, a room is grown from its number, so a link to it gives
// everyone the same one.
import random { Rng }
import ./fairness
import ./geometry { Point, floor_depth, floor_width }
import ./panel { Panel }
import ./room { Room }
import ./tour

pub const last_number = 999

pub type RoomNumber = Int where 1 <= it <= last_number

const moods: List<Text> = [
  "quiet", "leaning", "hollow", "cold", "forgotten", "drafty", "sunken", "restless",
]

const kinds: List<Text> = [
  "cellar", "attic", "vault", "parlor", "gallery", "crypt", "pantry", "loft",
]

pub fn room(number: RoomNumber) -> Room {
  if tour.rooms.get(number - 1) is some(room) { return room }

  var rng = random.new(number)
  title = "The {moods[rng.below(moods.size)]} {kinds[rng.below(kinds.size)]}"
  wall_count = 3 + rng.below(3)
  note = "It has {wall_count} walls, and each can be heard from at least two spots."
  loop {
    room = Room { title, note, spots: spots(edit rng), panels: ring(edit rng, wall_count) }
    if fairness.is_fair(room) and is_well_heard(room) { return room }
  }
}

fn is_well_heard(room: Room) -> Bool {
  for index in 0..room.panels.size {
    if fairness.listener_count(room, index) < 2 { return false }
  }

  true
}

// The spots run from left to right, and each is at its own depth so that they tell ahead from
// behind.
fn spots(edit rng: Rng) -> [Point; 3] {
  var depths = [260, 340, 420]
  rng.shuffle(edit depths)
  [
    Point { x: 340 + 10 * rng.below(7), y: depths[0] + 10 * rng.below(3) },
    Point { x: 480 + 10 * rng.below(5), y: depths[1] + 10 * rng.below(3) },
    Point { x: 600 + 10 * rng.below(7), y: depths[2] + 10 * rng.below(3) },
  ]
}

// Walls that stand round the middle of the floor, each roughly facing it.
fn ring(edit rng: Rng, count: Int) -> List<Panel> {
  length = 800 - 100 * count
  first = rng.below(360)
  var panels = List<Panel>()
  for index in 0..count {
    bearing = first + index * 360 / count + rng.below(30)
    radians = F64(bearing).to_radians()
    reach = 0.3 + 0.15 * rng.float()
    x = F64(floor_width) * (0.5 + reach * radians.cos())
    y = F64(floor_depth) * (0.5 + reach * radians.sin())
    panels.push(
      Panel.near(length, x.to_int_clamped(), y.to_int_clamped(), bearing + 75 + rng.below(30))
    )
  }

  panels
}
