// The first rooms, which were laid out by hand. Each brings in one new idea.
import ./geometry { Point }
import ./panel { Panel }
import ./room { Room }

pub const rooms: List<Room> = [
  Room {
    title: "One wall",
    note: "The later an echo comes, the farther its wall. The ear that hears it says which side.",
    spots: [at(340, 260), at(420, 460), at(580, 320)],
    panels: [wall(500, 760, 350, 90)],
  },
  Room {
    title: "The corner",
    note: "Two walls give two echoes. You always face up the page.",
    spots: [at(320, 360), at(480, 260), at(480, 460)],
    panels: [wall(500, 220, 350, 90), wall(500, 470, 100, 0)],
  },
  Room {
    title: "Over your shoulder",
    note: "Ahead and behind sound the same. Change spots, and hear whether the wall comes closer.",
    spots: [at(300, 360), at(480, 260), at(480, 460)],
    panels: [wall(500, 720, 250, 45), wall(500, 400, 600, 0)],
  },
  Room {
    title: "The tent",
    note: "A wall echoes from where it faces you squarely, so turning it moves its echo.",
    spots: [at(360, 460), at(460, 280), at(600, 420)],
    panels: [wall(600, 330, 330, 120), wall(600, 670, 330, 60), wall(600, 500, 620, 0)],
  },
  Room {
    title: "Askew",
    note: "Four echoes come from every spot, but not in the same order.",
    spots: [at(360, 360), at(540, 280), at(580, 480)],
    panels: [
      wall(500, 440, 130, 165),
      wall(500, 560, 570, 165),
      wall(400, 230, 420, 75),
      wall(400, 770, 280, 75),
    ],
  },
  Room {
    title: "The screen",
    note: "A near wall hides a far one, and a short wall may answer only one spot.",
    spots: [at(400, 220), at(420, 460), at(580, 340)],
    panels: [
      wall(600, 500, 80, 0),
      wall(600, 500, 620, 0),
      wall(500, 170, 350, 90),
      wall(200, 580, 260, 0),
    ],
  },
  Room {
    title: "The chapel",
    note: "Step past the end of a wall and it falls silent. A missing echo is a clue too.",
    spots: [at(380, 220), at(380, 480), at(560, 300)],
    panels: [
      wall(600, 500, 660, 0),
      wall(400, 310, 160, 150),
      wall(400, 690, 160, 30),
      wall(400, 140, 460, 90),
      wall(400, 860, 460, 90),
    ],
  },
  Room {
    title: "The crooked house",
    note: "Six walls, and no two of them line up. Take it one echo at a time.",
    spots: [at(400, 220), at(600, 480), at(700, 260)],
    panels: [
      wall(400, 440, 90, 170),
      wall(400, 830, 470, 110),
      wall(400, 530, 640, 5),
      wall(300, 770, 150, 45),
      wall(300, 210, 520, 50),
      wall(300, 170, 250, 115),
    ],
  },
]

fn at(x: Int, y: Int) -> Point { Point { x, y } }

fn wall(length: Int, x: Int, y: Int, angle: Int) -> Panel { Panel { length, x, y, angle } }
