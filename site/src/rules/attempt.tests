import ./panel { Panel }
import ./tour

const corner = tour.rooms[1]
const answer: Layout = corner.panels.map(panel => some(panel))

test "the room lights up at a match, and stays lit when a panel is moved after that" {
  var attempt = Attempt(corner)
  attempt.arrange(corner, [answer[0], none])
  expect not attempt.is_lit and attempt.mark == :unmatched
  attempt.arrange(corner, answer)
  expect attempt.is_lit and attempt.mark == :matched_by_ear
  attempt.arrange(corner, [none, none])
  expect attempt.is_lit
}

test "a match by ear takes a fresh start, and is never lost" {
  var attempt = Attempt(corner)
  attempt.note_help()
  attempt.arrange(corner, answer)
  expect attempt.mark == :matched
  attempt.start_over()
  attempt.arrange(corner, answer)
  expect attempt.mark == :matched_by_ear
  attempt.start_over()
  attempt.note_help()
  attempt.arrange(corner, answer)
  expect attempt.mark == :matched_by_ear
}

test "an attempt suits only a room that has its panels" {
  expect Attempt(corner).suits(corner) and not Attempt(corner).suits(tour.rooms[0])
  expect not Attempt { layout: [none, Panel.near(600, 500, 350, 0)] }.suits(corner)
}
