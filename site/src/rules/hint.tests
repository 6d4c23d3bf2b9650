import ./echoes { Echo }
import ./pairing { compare }
import ./panel { Panel }
import ./tour

test "only echoes with no partner get a hint, and the missing ones come first" {
  (near, middle, far) = (
    Echo { distance: 100, side: 0 },
    Echo { distance: 200, side: 0 },
    Echo { distance: 300, side: 0 },
  )
  expect hints_at(:b, compare([middle, far], [near, middle]))
    == [Hint { spot: :b, fault: :missing, echo: far }, Hint { spot: :b, fault: :stray, echo: near }]
  expect hints_at(:b, compare([near], [near])) == []
}

test "a missing echo is chosen before a stray, and then one from where the player stands" {
  one_wall = tour.rooms[0]
  expect choose(one_wall, [], :b)
    == Hint { spot: :b, fault: :missing, echo: Echo { distance: 340, side: 90 } }

  // All three spots hear a stray on the left, and the right wall stops short of B.
  stray = Panel.near(500, 100, 350, 90)
  expect choose(one_wall, [stray, Panel.near(200, 760, 300, 90)], :c)
    == Hint { spot: :b, fault: :missing, echo: Echo { distance: 340, side: 90 } }
  expect choose(one_wall, [stray] + one_wall.panels, :c)
    == Hint { spot: :c, fault: :stray, echo: Echo { distance: 480, side: -90 } }
}

expect bearings(Echo { distance: 100, side: -30 }) == [-30, 210]
expect bearings(Echo { distance: 100, side: -90 }) == [-90]
