import ./ears { Heard, clicks_in, energy, peak_of, pitch_at }
import ./echoes { Distance, Echo, Side }

test "a click is followed by each echo, at 233 ms a meter and in the ear on its side" {
  sound = click_and_echoes([
    Echo { distance: 100, side: -90 },
    Echo { distance: 250, side: 0 },
    Echo { distance: 400, side: 45 },
  ])
  expect clicks_in(sound) == [
    Heard { ms: 0, percent_right: 50 },
    Heard { ms: 233, percent_right: 1 },
    Heard { ms: 583, percent_right: 50 },
    Heard { ms: 932, percent_right: 82 },
  ]
}

type Gap = Int where 40 <= it <= 130

test "all six of a full room's echoes are heard, each on time and on its side" (
  walls: [(Gap, Side); 6],
) {
  var echoes = List<Echo>(), distance = 0
  for (gap, side) in walls {
    distance += gap
    echoes.push(Echo { distance, side })
  }

  heard = clicks_in(click_and_echoes(echoes))[1..]
  expect heard.size == 6
  for index, echo in echoes {
    // Sound goes 343 m a second, there and back, and is slowed 40 times.
    expect (heard[index].ms - echo.distance * 800 / 343).abs() <= 1
    if echo.side < 0 { expect heard[index].percent_right < 50 }
    if echo.side > 0 { expect heard[index].percent_right > 50 }
    if echo.side == 0 { expect heard[index].percent_right == 50 }
  }
}

test "with no walls there's only the click" {
  expect clicks_in(click_and_echoes([])) == [Heard { ms: 0, percent_right: 50 }]
}

test "an echo from the right reaches the right ear first" {
  sound = click_and_echoes([Echo { distance: 100, side: 90 }])
  left = sound.left[5000..].find_where(it => it != 0.0) else panic("the left is silent")
  right = sound.right[5000..].find_where(it => it != 0.0) else panic("the right is silent")
  expect left - right == 29
}

test "a farther echo is fainter" {
  near = click_and_echoes([Echo { distance: 100, side: 0 }])
  far = click_and_echoes([Echo { distance: 500, side: 0 }])
  expect energy(far.left[5000..]) < energy(near.left[5000..]) / 2.0
}

test "the nearest and farthest echoes fit, and a pile of them doesn't overload" {
  echo = Echo { distance: each(0, 1250), side: each(-90, 0, 90) }
  sound = click_and_echoes(List.filled(6, echo))
  expect sound.left.size == sound.right.size
  expect (sound.left + sound.right).all(sample => sample.abs() <= 1.0)
}

test "Together has each echo when and where its own room's click does, with the player's higher" (
  walls: [(Gap, Side, Bool); 6],
) {
  var all = List<Echo>(), hidden = List<Echo>(), built = List<Echo>(), distance = 0
  for (gap, side, is_built) in walls {
    distance += gap
    all.push(Echo { distance, side })
    if is_built {
      built.push(Echo { distance, side })
    } else {
      hidden.push(Echo { distance, side })
    }
  }

  sound = together(hidden, built)
  (heard, whole) = (clicks_in(sound), clicks_in(click_and_echoes(all)))
  expect heard.size == 7
  for index, (_, _, is_built) in walls {
    (it, expected) = (heard[index + 1], whole[index + 1])
    expect (it.ms - expected.ms).abs() <= 1 and it.percent_right == expected.percent_right
    expect (pitch_at(sound, it.ms) - if is_built { 1950 } else { 975 }).abs() <= 75
  }
}

// A sound that's undistorted is the plain sum of its parts, at some volume.
test "nothing in Together is distorted, however many echoes land at once" {
  echo = Echo { distance: each(0, 1, 70, 100, 1250), side: each(-90, 0, 90) }
  (hidden_count, built_count) = each((1, 1), (1, 2), (6, 6))
  sound = together(List.filled(hidden_count, echo), List.filled(built_count, echo))
  var sum = silence(delay(echo.distance) + 0.06)
  sum.add(click, 0.0, 0, 0.008)
  sum.add_echo(echo_click, echo, F64(hidden_count) / 100.0)
  sum.add_echo(high_echo_click(), echo, F64(built_count) / 100.0)

  volume = peak_of(sound) / peak_of(sum)
  expect (peak_of(sound) - min(100.0 * peak_of(sum), 0.9)).abs() < 0.001
  (heard, parts) = (sound.left + sound.right, sum.left + sum.right)
  expect every at, sample in heard { (F64(sample) - volume * F64(parts[at])).abs() < 0.001 }
}

test "the chime fades out before it ends" {
  sound = chime()
  expect energy(sound.left) > 100.0 and sound.right[80_000..].all(sample => sample.abs() < 0.005)
}
