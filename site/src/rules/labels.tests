import random { Rng }

fn at(x: Int, y: Int) -> Echo { Echo { distance: x, side: y } }

fn plainly(x: Int, y: Int) -> Label { Label { at: at(x, y), has_line: false } }

test "a number that's on its own goes above its bead, or below it near the top" {
  expect labels_for([]) == []
  expect labels_for([at(100, 90), at(300, -45), at(500, -46)])
    == [plainly(100, 52), plainly(300, -83), plainly(500, -8)]
}

test "a number moves away from another bead, and has a line only if that isn't enough" {
  expect labels_for([at(180, -60), at(180, -20)]) == [plainly(152, -60), plainly(180, 18)]
  expect labels_for([at(180, 0), at(180, 0)])
    == [Label { at: at(152, -38), has_line: true }, Label { at: at(208, -38), has_line: true }]
}

fn heap(edit rng: Rng, x: Int, y: Int, count: Int) -> List<Echo> {
  spread = 1 + rng.below(60)
  List.filled_by(count, _ => at(x + rng.below(spread), y + rng.below(spread)))
}

test "even in a corner, six numbers find places, and three keep clear of each other's lines" {
  (x, y) = (each(0, 400, 770), each(-90, -30, 30))
  var rng = random.new(x + y + 90)
  for _ in 0..100 {
    expect labels_for(heap(edit rng, x, y, 6)).size == 6
    beads = heap(edit rng, x, y, 3)
    labels = labels_for(beads)
    for own, label in labels {
      if not label.has_line { continue }
      expect labels.count(other => graze(beads[own], label.at, other.at) > 7) == 1
    }
  }
}
