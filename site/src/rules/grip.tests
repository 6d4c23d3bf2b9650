import ./panel { Panel }

const slanted = Panel.near(400, 500, 350, 30)

test "a slanted panel is turned by either end, and slid by the rest" {
  expect nearest_part([none, slanted], (327.0, 250.0), false) == (1, :end)
  expect nearest_part([none, slanted], (690.0, 460.0), false) == (1, :end)
  expect nearest_part([none, slanted], (587.0, 400.0), false) == (1, :middle)
  expect nearest_part([none, none], (587.0, 400.0), false) is none
}

test "a finger takes an end from further along than a mouse does" {
  expect nearest_part([slanted], (634.0, 427.0), false) == (0, :middle)
  expect nearest_part([slanted], (634.0, 427.0), true) == (0, :end)
}

test "an end that stands on another panel can be taken, and so can the top one of a stack" {
  (across, upright) = (Panel.near(400, 500, 100, 0), Panel.near(400, 600, 300, 90))
  expect nearest_part([upright, across], (604.0, 100.0), false) == (0, :end)
  expect nearest_part([upright, across], (630.0, 100.0), false) == (1, :middle)
  expect nearest_part([across, across], (630.0, 100.0), false) == (1, :middle)
}
