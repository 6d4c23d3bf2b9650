import ./echoes { Echo }

fn at(distance: Int, side: Int = 0) -> Echo { Echo { distance, side } }

test "echoes pair within 30 cm and 10 degrees, and no further" {
  expect compare([at(200, side: 40)], [at(230, side: 30)]).is_match()
  expect compare([at(200, side: 40)], [at(170, side: 50)]).is_match()
  expect not compare([at(200)], [at(231)]).is_match()
  expect not compare([at(200)], [at(200, side: -11)]).is_match()
  expect not compare([at(200, side: 45)], [at(200, side: -45)]).is_match()
}

test "one echo can't stand in for two" {
  comparison = compare([at(200), at(210)], [at(205)])
  expect comparison.paired() == 1 and comparison.strays() == 0 and not comparison.is_match()
}

test "an echo too many spoils a match" {
  comparison = compare([at(200)], [at(195), at(205)])
  expect comparison.paired() == 1 and comparison.strays() == 1 and not comparison.is_match()
}

test "an echo gives up its nearest partner if another needs it" {
  expect pair_up([at(200), at(235)], [at(172), at(210)]) == [some(0), some(1)]
}

test "silence matches only silence" {
  expect compare([], []).is_match()
  expect not compare([at(200)], []).is_match()
  expect not compare([], [at(200)]).is_match()
}

type Step = Int where 0 <= it <= 3
type Crowd = List<(Step, Step)> where it.size <= 5

test "as many echoes pair whichever room is the hidden one" (a: Crowd, b: Crowd) {
  first = a.map(((far, side)) => at(200 + far * 20, side: side * 8))
  second = b.map(((far, side)) => at(200 + far * 20, side: side * 8))
  expect compare(first, second).paired() == compare(second, first).paired()
}

test "the ticks that pair needn't be the first ones, or in the same order" {
  comparison = compare([at(100), at(200, side: 50), at(210)], [at(205), at(215, side: 50), at(400)])
  expect comparison.hidden_ticks().map(tick => tick.is_paired) == [false, true, true]
  expect comparison.built_ticks().map(tick => tick.is_paired) == [true, true, false]
}

test "a miss is the centimeters between two echoes, and 3 for each degree" {
  expect miss(at(260), at(240)) == 20 and miss(at(260), at(263, side: -10)) == 33
  expect pair_up([at(200)], [at(200, side: 5), at(214)]) == [some(1)]
  expect pair_up([at(200)], [at(200, side: 5), at(216)]) == [some(0)]
}

test "it's the miss in all that counts, and not the closest single pair" {
  // The closest pair would miss by 5, and leave one that misses by 30.
  expect pair_up([at(200), at(215)], [at(185), at(205)]) == [some(0), some(1)]
}
