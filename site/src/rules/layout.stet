// Where each of the bench's panels is, and the walls that they make.
import ./geometry { Wall }
import ./panel { Panel, walls_of }

// The bench has one panel for each hidden wall, of the same length. It's none while it's in the
// rack, where it makes no echo.
pub type Layout = List<Panel?>

pub fn standing(layout: [Panel?]) -> List<Panel> {
  claim every panel: Panel { result.has(panel) == layout.has(panel) }

  layout.filter_map(slot => slot)
}

pub fn standing_walls(layout: [Panel?]) -> List<Wall> { walls_of(standing(layout)) }

// This is none unless there's such a panel, and it stands on the floor.
pub fn wall_at(layout: [Panel?], position: Int?) -> Wall? {
  claim result
    == if position is some(index) and layout.get(index) is some(some(panel)) {
      some(panel.wall())
    } else {
      none
    }

  (try layout.get(try position))?.wall()
}
