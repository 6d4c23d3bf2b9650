// How a panel follows the pointer that holds it. Places are in the floor's centimeters, and may be
// off the floor.
import ./geometry { floor_depth, floor_width }
import ./panel { Panel }

pub type Handle = middle | end | rack

// A press that wanders fewer pixels than this is a click.
const slack = 5.0

// A panel that's carried further than this past the floor's edge goes back in the rack.
const edge_margin = 50.0

// About how thick a panel is drawn along its length, and at its ends and its middle.
const board_radius = 7.0
const knob_radius = 15.0

// The panel that a press is meant for, and the part of it. It's the one that's drawn nearest, or
// the topmost of those that tie. A finger can take an end from further off than a mouse can.
pub fn nearest_part(layout: [Panel?], place: (F64, F64), is_finger: Bool) -> (Int, Handle)? {
  end_reach = if is_finger { 54.0 } else { 34.0 }
  var nearest: (Int, Handle)? = none, least_gap = 0.0
  for index, slot in layout {
    panel = slot else continue
    (x, y) = (place.0 - F64(panel.x), place.1 - F64(panel.y))
    radians = F64(panel.angle).to_radians()
    past_end = (x * radians.cos() + y * radians.sin()).abs() - F64(panel.length) / 2.0
    aside = y * radians.cos() - x * radians.sin()
    to_end = past_end.hypot(aside)
    to_board = max(past_end, 0.0).hypot(aside)
    gap = min(to_board - board_radius, min(to_end, x.hypot(y)) - knob_radius)
    if nearest is none or gap <= least_gap {
      nearest = (index, if to_end <= end_reach { :end } else { :middle })
      least_gap = gap
    }
  }

  nearest
}

// `panel` is as it stood when it was taken hold of, at `from`.
pub data Grip {
  index: Int,
  panel: Panel,
  handle: Handle,
  from: (F64, F64),
  to: (F64, F64),
  has_moved: Bool = false,
}

// A press on the rack is a click until it gets to the floor, or a slip would put its panel away.
pub fn Grip.follow(edit self, to: (F64, F64), centimeters_a_pixel: F64) {
  @to = to
  has_wandered = (to.0 - @from.0).hypot(to.1 - @from.1) > slack * centimeters_a_pixel
  if has_wandered and (@handle != :rack or @is_over_floor(0.0)) { @has_moved = true }
}

pub fn Grip.held_panel(self) -> Panel {
  match @handle {
    :middle => @panel.slid(whole(@to.0 - @from.0), whole(@to.1 - @from.1))
    :end => @panel.turned(whole(@bearing(@to) - @bearing(@from)))
    :rack => Panel.near(@panel.length, whole(@to.0), whole(@to.1), @panel.angle)
  }
}

// What letting go would leave on the floor.
pub fn Grip.outcome(self) -> Panel? {
  if @is_over_floor(edge_margin) or @handle == :end { @held_panel() } else { none }
}

fn Grip.is_over_floor(self, margin: F64) -> Bool {
  -margin <= @to.0 <= F64(floor_width) + margin and -margin <= @to.1 <= F64(floor_depth) + margin
}

fn Grip.bearing(self, place: (F64, F64)) -> F64 {
  (place.1 - F64(@panel.y)).atan2(place.0 - F64(@panel.x)).to_degrees()
}

fn whole(number: F64) -> Int { number.round().to_int_clamped(-100_000, 100_000) }
