import ./tour

// It has six panels, and five, five and four echoes.
const crooked_house = tour.rooms[7]

fn at_c(attempt: Attempt, was_counted: Bool, asked: Pick) -> ShownPick {
  pick_on_show(attempt, crooked_house, :c, was_counted, asked)
}

test "until there's been a count or help, a pick has no total and runs up to the number of panels" {
  pick = each(0..=6)
  expect at_c(Attempt(crooked_house), false, pick) == ShownPick { pick, last: 6, total: none }
}

test "after a count, help or a match, a pick has its total and is never past it" {
  fresh = Attempt(crooked_house)
  copied = crooked_house.panels.map(panel => some(panel))
  (attempt, was_counted) = each(
    (fresh, true),
    (fresh.after(crooked_house, :note_help), false),
    (fresh.after(crooked_house, :restore(fresh.layout, copied)), false),
  )
  for asked, pick in [0, 1, 2, 3, 4, 4, 4] {
    expect at_c(attempt, was_counted, asked) == ShownPick { pick, last: 4, total: 4 }
  }
}

expect Spot.all.map(spot => pick_on_show(Attempt(crooked_house), crooked_house, spot, true, 1).last)
  == [5, 5, 4]
