// Where the panels' numbers go on a strip. Places are in the strip's units, which are centimeters
// across and degrees down.
import ./echoes { Distance, Side }

pub data Place { x: Distance, y: Side }

// A number that isn't plainly its own bead's has a line to it.
pub data Label { at: Place, has_line: Bool }

// A number or a tick fits in a cell of this size.
const cell_width = 28
const cell_height = 38

// A number's middle stays within these, so that it's inside the strip and clear of the axes' words.
const last_x = 815
const last_y = 90

// A label for each bead. They're placed in turn, each in the best place that's still free.
pub fn labels_for(beads: [Place]) -> List<Label> {
  claim result.size == beads.size
  claim every own, label in result {
    0 <= label.at.x <= 815
      and -90 <= label.at.y <= 90
      and (every bead in beads { are_apart(label.at, bead) })
      and every earlier in 0..own { are_apart(label.at, result[earlier].at) }
  }

  // No number can be taken for another bead's.
  claim every own, label in result {
    label.has_line or every other, bead in beads {
      other == own or squared_gap(label.at, beads[own]) < squared_gap(label.at, bead)
    }
  }

  var labels = List<Label>()
  for own, bead in beads {
    // Six ticks and five numbers can't fill even the bead's own row.
    best = places_around(bead)
        .filter(at => beads.all(it => are_apart(at, it)) and labels.all(it => are_apart(at, it.at)))
        .map(at => Label { at, has_line: not is_plain(at, beads, own) })
        .min_by(label => rank(label, beads, own, labels))
      else panic("a strip has room for every number")
    labels.push(best)
  }

  labels
}

fn are_apart(a: Place, b: Place) -> Bool {
  (a.x - b.x).abs() >= cell_width or (a.y - b.y).abs() >= cell_height
}

fn squared_gap(a: Place, b: Place) -> Int { (a.x - b.x) * (a.x - b.x) + (a.y - b.y) * (a.y - b.y) }

// Each place on the strip that's a whole number of cells from the bead.
fn places_around(bead: Place) -> List<Place> {
  claim every at in result { 0 <= at.x <= last_x and -last_y <= at.y <= last_y }

  var places = List<Place>()
  for y in (bead.y + last_y).floor_mod(cell_height) - last_y..=last_y by cell_height {
    for x in bead.x.floor_mod(cell_width)..=last_x by cell_width { places.push(Place { x, y }) }
  }

  places
}

fn cells_between(a: Place, b: Place) -> Int {
  (a.x - b.x).abs() / cell_width + (a.y - b.y).abs() / cell_height
}

// Whether a number here is next to its own bead, and half as far again from every other.
fn is_plain(at: Place, beads: [Place], own: Int) -> Bool {
  cells_between(at, beads[own]) == 1
    and beads.count(bead => 4 * squared_gap(at, bead) <= 9 * squared_gap(at, beads[own])) == 1
}

// Lower is better. A number that's on its own goes above its bead, or below if that's near the top.
fn rank(label: Label, beads: [Place], own: Int, earlier: [Label]) -> (Int, Int, Int, Bool) {
  bead = beads[own]
  cells = cells_between(label.at, bead)

  // A line to the next cell is too short to see well.
  effort = if not label.has_line { 0 } else if cells == 1 { 4 } else { cells }
  aside = if label.has_line { squared_gap(label.at, bead) } else { (label.at.x - bead.x).abs() }
  (clutter(label, beads, own, earlier), effort, aside, (label.at.y > bead.y) != (bead.y < -45))
}

// How badly this label's line runs over beads and numbers, or earlier lines run over its number.
fn clutter(label: Label, beads: [Place], own: Int, earlier: [Label]) -> Int {
  var total = 0
  for index, other in earlier {
    if other.has_line { total += graze(beads[index], other.at, label.at) }
    if label.has_line { total += graze(beads[own], label.at, other.at) }
  }

  for index, bead in beads {
    if label.has_line and index != own { total += graze(beads[own], label.at, bead) }
  }

  total
}

// How much nearer than 20 a line passes to a place.
fn graze(from: Place, to: Place, place: Place) -> Int {
  (dx, dy) = (F64(to.x - from.x), F64(to.y - from.y))
  (x, y) = (F64(place.x - from.x), F64(place.y - from.y))
  along = ((x * dx + y * dy) / (dx * dx + dy * dy)).clamp(0.0, 1.0)
  (20.0 - (x - along * dx).hypot(y - along * dy)).to_int_clamped(0, 20)
}
