import json
import ./layout { Layout }
import ./tour

const one_wall = tour.rooms[0]
const answer: Layout = [one_wall.panels[0]]

test "a step changes one room's attempt, and is read back as it was saved" {
  var progress = Progress()
  progress.record(1, one_wall, :note_help)
  progress.record(2, tour.rooms[1], :place(1, none))
  progress.record(1, one_wall, :place(0, answer[0]))
  expect [1, 2, 3].map(number => progress.mark_at(number)) == [:matched, :unmatched, :unmatched]
  expect progress.attempt_at(1, one_wall).layout == answer
  expect json.try_decode<Progress>(json.encode(progress)) == progress
}

test "whatever is saved is read back whole" (progress: Progress) {
  expect Progress.read(json.encode(progress)) == progress
}

test "text that holds no attempts is unreadable, so the browser keeps a copy of it" {
  expect Progress.read(each("", "[]", `{"attempts": 7}`, `{"attempts": [[1, {"layout"`)) is none
}
