import ./ears { Heard, clicks_in, energy }
import ./echoes { Distance, Echo, Side }

test "a click is followed by each echo, at 233 ms a meter and in the ear on its side" {
  sound = click_and_echoes([
    Echo { distance: 100, side: -90 },
    Echo { distance: 250, side: 0 },
    Echo { distance: 400, side: 45 },
  ])
  expect clicks_in(sound) == [
    Heard { ms: 0, percent_right: 50 },
    Heard { ms: 233, percent_right: 1 },
    Heard { ms: 583, percent_right: 50 },
    Heard { ms: 932, percent_right: 82 },
  ]
}

type Gap = Int where 40 <= it <= 130

test "all six of a full room's echoes are heard, each on time and on its side" (
  walls: [(Gap, Side); 6],
) {
  var echoes = List<Echo>(), distance = 0
  for (gap, side) in walls {
    distance += gap
    echoes.push(Echo { distance, side })
  }

  heard = clicks_in(click_and_echoes(echoes))[1..]
  expect heard.size == 6
  for index, echo in echoes {
    // Sound goes 343 m a second, there and back, and is slowed 40 times.
    expect (heard[index].ms - echo.distance * 800 / 343).abs() <= 1
    if echo.side < 0 { expect heard[index].percent_right < 50 }
    if echo.side > 0 { expect heard[index].percent_right > 50 }
    if echo.side == 0 { expect heard[index].percent_right == 50 }
  }
}

test "with no walls there's only the click" {
  expect clicks_in(click_and_echoes([])) == [Heard { ms: 0, percent_right: 50 }]
}

test "an echo from the right reaches the right ear first" {
  sound = click_and_echoes([Echo { distance: 100, side: 90 }])
  left = sound.left[5000..].find_where(it => it != 0.0) else panic("the left is silent")
  right = sound.right[5000..].find_where(it => it != 0.0) else panic("the right is silent")
  expect left - right == 29
}

test "a farther echo is fainter" {
  near = click_and_echoes([Echo { distance: 100, side: 0 }])
  far = click_and_echoes([Echo { distance: 500, side: 0 }])
  expect energy(far.left[5000..]) < energy(near.left[5000..]) / 2.0
}

test "the nearest and farthest echoes fit, and a pile of them doesn't overload" {
  echo = Echo { distance: each(0, 1250), side: each(-90, 0, 90) }
  sound = click_and_echoes(List.filled(6, echo))
  expect sound.left.size == sound.right.size
  expect (sound.left + sound.right).all(sample => sample.abs() <= 1.0)
}

test "the chime fades out before it ends" {
  sound = chime()
  expect energy(sound.left) > 100.0 and sound.right[80_000..].all(sample => sample.abs() < 0.005)
}
