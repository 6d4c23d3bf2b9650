import ./echoes { Echo }
import ./pairing { compare }

test "only echoes with no partner get a hint, and the missing ones come first" {
  (near, middle, far) = (
    Echo { distance: 100, side: 0 },
    Echo { distance: 200, side: 0 },
    Echo { distance: 300, side: 0 },
  )
  expect hints_at(:b, compare([middle, far], [near, middle]))
    == [Hint { spot: :b, fault: :missing, echo: far }, Hint { spot: :b, fault: :stray, echo: near }]
  expect hints_at(:b, compare([near], [near])) == []
}

expect bearings(Echo { distance: 100, side: -30 }) == [-30, 210]
expect bearings(Echo { distance: 100, side: -90 }) == [-90]
