// Where the panels' numbers go on a strip. The strip's units are an echo's own, centimeters across
// and degrees down, so any place on it is given as the echo whose bead would be there.
import ./echoes { Echo }
import ./geometry { gap_to_line }

// A number that isn't plainly its own bead's has a line to it.
pub data Label { at: Echo, has_line: Bool }

// No spot is farther than this from a corner of the floor, so it's where the strip ends.
pub const strip_length = 830

// A number or a tick fits in a cell of this size. That depends on the font sizes of `.tick text`
// and `.chosen text` in strip.css, and on `tick_reach` in strip.stet.
const cell_width = 28
const cell_height = 38

// A number's middle stays within these, so that its cell is inside the strip with a unit to spare,
// and it's clear of the axes' words.
const last_distance = strip_length - cell_width / 2 - 1
const last_side = 90

// A number needs no line if every other bead is over this percentage as far off as its own.
const plain_percent = 150

// A line to the next cell is too short to see well, so it ranks with one this many cells long.
const short_line_cells = 4

// A bead that's above this is near the top of the strip.
const near_top = -45

// A line should pass no nearer than this to another bead or number.
const line_clearance = 20

// A label for each bead. They're placed in turn, each in the best place that's still free.
pub fn labels_for(beads: [Echo]) -> List<Label> {
  // The strip's bounds are written out here, so that a slip in the constants can't move them.
  claim result.size == beads.size
  claim every own, label in result {
    0 <= label.at.distance <= 815
      and -90 <= label.at.side <= 90
      and (every bead in beads { are_apart(label.at, bead) })
      and every earlier in 0..own { are_apart(label.at, result[earlier].at) }
  }

  // No number can be taken for another bead's.
  claim every own, label in result {
    label.has_line or every other, bead in beads {
      other == own or squared_gap(label.at, beads[own]) < squared_gap(label.at, bead)
    }
  }

  var labels = List<Label>()
  for own, bead in beads {
    // Six ticks and five numbers can't fill even the bead's own row.
    best = places_around(bead)
        .filter(at => beads.all(it => are_apart(at, it)) and labels.all(it => are_apart(at, it.at)))
        .map(at => Label { at, has_line: not is_plain(at, beads, own) })
        .min_by(label => rank(label, beads, own, labels))
      else panic("a strip has room for every number")
    labels.push(best)
  }

  labels
}

fn are_apart(a: Echo, b: Echo) -> Bool {
  (a.distance - b.distance).abs() >= cell_width or (a.side - b.side).abs() >= cell_height
}

fn squared_gap(a: Echo, b: Echo) -> Int {
  (across, down) = (a.distance - b.distance, a.side - b.side)
  across * across + down * down
}

// Each place on the strip that's a whole number of cells from the bead.
fn places_around(bead: Echo) -> List<Echo> {
  claim every at in result {
    0 <= at.distance <= last_distance and -last_side <= at.side <= last_side
  }

  var places = List<Echo>()
  top = (bead.side + last_side).floor_mod(cell_height) - last_side
  for side in top..=last_side by cell_height {
    for distance in bead.distance.floor_mod(cell_width)..=last_distance by cell_width {
      places.push(Echo { distance, side })
    }
  }

  places
}

fn cells_between(a: Echo, b: Echo) -> Int {
  (a.distance - b.distance).abs() / cell_width + (a.side - b.side).abs() / cell_height
}

// Whether a number here is next to its own bead, and well away from every other.
fn is_plain(at: Echo, beads: [Echo], own: Int) -> Bool {
  if cells_between(at, beads[own]) != 1 { return false }
  squared_limit = squared_gap(at, beads[own]) * plain_percent * plain_percent / (100 * 100)
  beads.count(bead => squared_gap(at, bead) <= squared_limit) == 1
}

// How good a label's place is. Lower is better, and each field only breaks a tie in those above it.
data Rank {
  clutter: Int,
  line_cells: Int,

  // A line should be short, and a number without one straight above or below its bead.
  offset: Int,

  // A number goes above its bead, or below if that's near the top.
  is_on_wrong_side: Bool,
}

Rank is Ordered

fn rank(label: Label, beads: [Echo], own: Int, earlier: [Label]) -> Rank {
  (at, bead) = (label.at, beads[own])
  cells = cells_between(at, bead)
  Rank {
    clutter: clutter(label, beads, own, earlier),
    line_cells: if not label.has_line { 0 } else if cells == 1 { short_line_cells } else { cells },
    offset: if label.has_line {
      squared_gap(at, bead)
    } else {
      (at.distance - bead.distance).abs()
    },
    is_on_wrong_side: (at.side > bead.side) != (bead.side < near_top),
  }
}

// How badly this label's line runs over beads and numbers, or earlier lines run over its number.
fn clutter(label: Label, beads: [Echo], own: Int, earlier: [Label]) -> Int {
  var total = 0
  for index, other in earlier {
    if other.has_line { total += graze(beads[index], other.at, label.at) }
    if label.has_line { total += graze(beads[own], label.at, other.at) }
  }

  for index, bead in beads {
    if label.has_line and index != own { total += graze(beads[own], label.at, bead) }
  }

  total
}

// How much nearer than it should a line passes to a place.
fn graze(from: Echo, to: Echo, place: Echo) -> Int {
  (dx, dy) = (F64(to.distance - from.distance), F64(to.side - from.side))
  (x, y) = (F64(place.distance - from.distance), F64(place.side - from.side))
  (F64(line_clearance) - gap_to_line(x, y, dx, dy)).to_int_clamped(0, line_clearance)
}
