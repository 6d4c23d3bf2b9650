// What the two floors have in common. Their drawings are measured in centimeters.
import ./rules/geometry { Wall, floor_depth, floor_width }

// This leaves room for the handles of a panel that's at the very edge.
const margin = 20
const full_width = floor_width + 2 * margin
const full_depth = floor_depth + 2 * margin

pub const view_box = "{-margin} {-margin} {full_width} {full_depth}"

// The place on the floor that's these fractions of the way across and down its drawing.
pub fn place_at(across: F64, down: F64) -> (F64, F64) {
  (across * F64(full_width) - F64(margin), down * F64(full_depth) - F64(margin))
}

pub fn centimeters_a_pixel(drawn_width: F64) -> F64 { F64(full_width) / drawn_width }

pub view WallLine(wall: Wall, ...line) {
  <line x1={wall.start.x} y1={wall.start.y} x2={wall.end.x} y2={wall.end.y} .../>
}

// A line for each meter.
pub view Grid() {
  <g class="grid">
    for x in 0..=floor_width by 100 { <line x1={x} x2={x} y2={floor_depth}/> }
    for y in 0..=floor_depth by 100 { <line y1={y} y2={y} x2={floor_width}/> }
  </g>
}
