const laid_out = Panel { length: 500, x: 500, y: 180, angle: 0 }

fn pressed() -> Hold {
  var hold = Hold()
  place = (400.0, 180.0)
  hold.start_drag(7, Grip { index: 0, panel: laid_out, handle: :middle, from: place, to: place })
  hold
}

fn nudged(take hold: Hold) -> Hold {
  hold.start_nudge(0, laid_out)
  hold.press_key("ArrowUp", false, it => it.slid(0, -10))
  hold
}

test "each cause calls off only the holds that it's about, and only a lost press loses its click" {
  (cause, ends_press, ignores_click, ends_keys) = each<(Cause, Bool, Bool, Bool)>(
    (:player, true, false, true),
    (:window_left, true, true, true),
    (:release_missed(7), true, true, false),
    (:release_missed(8), false, false, false),
    (:pointer_canceled(7), true, false, false),
    (:pointer_canceled(8), false, false, false),
    (:meta_released, false, false, true),
  )
  var press = pressed(), keys = nudged(Hold())
  press.call_off(cause)
  keys.call_off(cause)
  expect (press.pointer() is none, press.ignores_click) == (ends_press, ignores_click)
  expect (keys.let_go() is none, keys.ignores_click) == (ends_keys, false)
}

test "the click that ends a drag is ignored, even if the keys have made a move meanwhile" {
  var hold = pressed()
  hold.follow((400.0, 600.0), 2.0)
  hold = nudged(hold)
  expect hold.lift_key("ArrowUp")
  expect hold.let_go() == Outcome { index: 0, placed: Panel { ..laid_out, y: 170 } }
  expect hold.ignores_click and hold.let_go() is none
}
