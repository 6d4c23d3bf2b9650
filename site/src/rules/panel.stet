// A wall panel that's been stood on the floor. Hidden rooms are made of these too, so each can be
// rebuilt exactly.
import json { Json }
import ./geometry { Point, Wall, floor_depth, floor_width }

// Panels slide in steps of this many centimeters, and turn in steps of this many degrees.
pub const slide_step = 10
pub const turn_step = 5

pub type Length = Int where 200 <= it <= 600

// Degrees clockwise from lying across the screen. Half a turn brings a panel back to itself.
pub type Angle = Int where 0 <= it < 180 and it % turn_step == 0

// x and y are the panel's middle.
pub data Panel { length: Length, x: Int, y: Int, angle: Angle }
  where x % slide_step == 0 and y % slide_step == 0 and is_on_floor(length, x, y, angle)

pub Panel is Json

fn is_on_floor(length: Length, x: Int, y: Int, angle: Angle) -> Bool {
  (dx, dy) = half_span(length, angle)
  dx.abs() <= x <= floor_width - dx.abs() and dy.abs() <= y <= floor_depth - dy.abs()
}

// From a panel's middle to one of its ends.
fn half_span(length: Length, angle: Angle) -> (Int, Int) {
  (half, radians) = (F64(length) / 2.0, F64(angle).to_radians())
  (
    (half * radians.cos()).round().to_int_clamped(-300, 300),
    (half * radians.sin()).round().to_int_clamped(-300, 300),
  )
}

// The nearest that a panel can stand to this place and angle.
pub fn Panel.near(length: Length, x: Int, y: Int, degrees: Int) -> Panel {
  claim never panics
  claim result.length == length

  // Every place where a panel can stand is one that it can be put in.
  claim every wanted: Panel {
    if (wanted.length, wanted.x, wanted.y, wanted.angle) == (length, x, y, degrees) {
      result == wanted
    }
  }

  angle = (degrees.floor_mod(180) + turn_step / 2) / turn_step * turn_step % 180
  (dx, dy) = half_span(length, angle)
  Panel { length, x: fit(x, dx.abs(), floor_width), y: fit(y, dy.abs(), floor_depth), angle }
}

// The nearest step to `position` that's at least `margin` from both 0 and `size`.
fn fit(position: Int, margin: Int, size: Int) -> Int {
  lowest = margin.ceil_div(slide_step) * slide_step
  (position.clamp(lowest, size - lowest) + slide_step / 2) / slide_step * slide_step
}

pub fn Panel.slid(self, dx: Int, dy: Int) -> Panel { Panel.near(@length, @x + dx, @y + dy, @angle) }

pub fn Panel.turned(self, degrees: Int) -> Panel { Panel.near(@length, @x, @y, @angle + degrees) }

pub fn Panel.wall(self) -> Wall {
  // Both ends are on the floor, or they couldn't be Points.
  claim never panics

  (dx, dy) = half_span(@length, @angle)
  Wall { start: Point { x: @x - dx, y: @y - dy }, end: Point { x: @x + dx, y: @y + dy } }
}

pub fn walls_of(panels: [Panel]) -> List<Wall> { panels.map(panel => panel.wall()) }
