// How far the player has got with one room. This is what's saved.
import json { Json }
import ./panel { Panel }
import ./room { Room }

// The bench has one panel for each hidden wall, of the same length. It's none while it's in the
// rack, where it makes no echo.
pub type Layout = List<Panel?>

pub fn standing(layout: [Panel?]) -> List<Panel> { layout.filter_map(slot => slot) }

pub type Mark = unmatched | matched | matched_by_ear
pub Mark is Json

// `mark` is the best result so far, and outlasts starting over.
pub type Attempt {
  pub readonly layout: Layout,
  pub readonly is_lit: Bool = false,
  pub readonly had_help: Bool = false,
  pub readonly mark: Mark = :unmatched,
}

pub Attempt is Json

pub fn Attempt.new(room: Room) -> Attempt {
  claim not result.is_lit and result.mark == :unmatched

  Attempt { layout: room.panels.map(_ => none) }
}

// A saved attempt may have been edited by hand, or made when the room had other walls.
pub fn Attempt.suits(self, room: Room) -> Bool {
  if @layout.size != room.panels.size { return false }
  for index, slot in @layout {
    if slot is some(panel) and panel.length != room.panels[index].length { return false }
  }

  true
}

pub fn Attempt.arrange(edit self, room: Room, take layout: Layout) {
  claim @layout == layout and @had_help == old @had_help

  // A match lights the room, and nothing else does. It then stays lit.
  claim @is_lit == (old @is_lit or room.accepts(standing(layout)))
  claim if @is_lit == old @is_lit { @mark == old @mark }
  claim if @is_lit and not old @is_lit {
    @mark == if @had_help and old @mark != :matched_by_ear { :matched } else { :matched_by_ear }
  }

  if not @is_lit and room.accepts(standing(layout)) {
    @is_lit = true
    if @mark != :matched_by_ear {
      @mark = if @had_help { :matched } else { :matched_by_ear }
    }
  }

  @layout = layout
}

// The player has seen the hidden room's ticks, or a hint.
pub fn Attempt.note_help(edit self) {
  claim identical(self, Attempt { ..old self, had_help: true })

  @had_help = true
}

pub fn Attempt.start_over(edit self) {
  claim not @is_lit and not @had_help and @mark == old @mark
  claim @layout.size == old @layout.size and every slot in @layout { slot is none }

  self = Attempt { layout: @layout.map(_ => none), mark: @mark }
}
