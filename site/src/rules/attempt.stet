// How far the player has got with one room. This is what's saved.
import json { Json }
import ./layout { Layout, standing }
import ./panel { Panel }
import ./room { Room }

pub type Mark = unmatched | matched | matched_by_ear
pub Mark is Json

// `mark` is the best result so far, and outlasts starting over.
pub type Attempt {
  pub readonly layout: Layout,
  pub readonly is_lit: Bool = false,
  pub readonly had_help: Bool = false,
  pub readonly mark: Mark = :unmatched,
}

pub Attempt is Json

pub fn Attempt.new(room: Room, mark: Mark = :unmatched) -> Attempt {
  claim not result.is_lit and not result.had_help and result.mark == mark
  claim every slot in result.layout { slot is none }

  Attempt { layout: room.panels.map(_ => none), mark }
}

// Keeps all that can be read of a saved attempt. A panel that can't be goes back in the rack, and
// the player is taken to have had help unless it says that they haven't.
pub fn Attempt.salvage(saved: json.Node) -> Attempt {
  saved.decode<Attempt>() catch _ {
    slots = saved.at("layout").as_list() else json.no_items
    Attempt {
      layout: slots.map(slot => slot.decode<Panel?>() catch _ { none }),
      is_lit: saved.at("is_lit").as_bool() == true,
      had_help: saved.at("had_help").as_bool() != false,
      mark: saved.at("mark").decode<Mark>() catch _ { :unmatched },
    }
  }
}

// A saved attempt may have been edited by hand, or made when the room had other walls.
pub fn Attempt.suits(self, room: Room) -> Bool { has_panels_of(@layout, room) }

fn has_panels_of(layout: [Panel?], room: Room) -> Bool {
  claim result
    == (layout.size == room.panels.size and every index, slot in layout {
      if slot is some(panel) { panel.length == room.panels[index].length }
    })

  if layout.size != room.panels.size { return false }
  for index, slot in layout {
    if slot is some(panel) and panel.length != room.panels[index].length { return false }
  }

  true
}

// Another tab may have changed the bench since the player saw it. So a move names just its own
// panel, and Undo and Redo, which restore a whole bench, say which one they expect to replace.
pub type Step =
  | place(index: Int, placed: Panel?)
  | restore(seen: Layout, wanted: Layout)
  | note_help
  | start_over

pub fn Step.suits(self, room: Room) -> Bool {
  match self {
    :place(index, placed) => 0 <= index < room.panels.size
      and (placed is none or placed?.length == room.panels[index].length)
    :restore(_, wanted) => has_panels_of(wanted, room)
    :note_help | :start_over => true
  }
}

// This is the only way for another file to change an attempt.
pub fn Attempt.after(self, room: Room, step: Step) -> Attempt {
  require @suits(room) and step.suits(room)
  spec is_judged = result.had_help == @had_help
    and result.is_lit == (@is_lit or room.accepts(standing(result.layout)))
  claim match step {
    :place(index, placed) => is_judged and every i, slot in result.layout {
      slot == if i == index { placed } else { @layout[i] }
    }
    :restore(seen, wanted) => if seen == @layout {
      is_judged and result.layout == wanted
    } else {
      result == self
    }
    :note_help => result == Attempt { ..self, had_help: true }
    :start_over => not result.is_lit
      and not result.had_help
      and every slot in result.layout { slot is none }
  }

  // The rest are owed by any step that's added, too.
  claim result.suits(room)

  // No move goes unjudged, and nothing but a match lights a room or earns a mark.
  claim if result.layout != @layout
      and step != :start_over
      and room.accepts(standing(result.layout)) {
    result.is_lit
  }

  claim if (result.is_lit and not @is_lit) or result.mark != @mark {
    room.accepts(standing(result.layout)) and result.mark != :unmatched
  }

  // Only starting over darkens a room or forgets the help, and nothing takes a mark away.
  claim if (@is_lit and not result.is_lit) or (@had_help and not result.had_help) {
    step == :start_over
  }

  claim Int(result.mark) >= Int(@mark)

  // A new match is by ear if there's been no help, and never if there has.
  claim if result.is_lit and not @is_lit and not @had_help { result.mark == :matched_by_ear }
  claim if @had_help and result.mark == :matched_by_ear { @mark == :matched_by_ear }

  var changed = copy self
  match step {
    :place(index, placed) => {
      var layout = copy @layout
      layout[index] = placed
      changed.arrange(room, layout)
    }
    :restore(seen, wanted) => if seen == @layout { changed.arrange(room, wanted) }
    :note_help => changed.note_help()
    :start_over => changed.start_over()
  }

  changed
}

fn Attempt.arrange(edit self, room: Room, take layout: Layout) {
  claim @layout == layout and @had_help == old @had_help

  // A match lights the room, and nothing else does. It then stays lit.
  claim @is_lit == (old @is_lit or room.accepts(standing(layout)))
  claim if @is_lit == old @is_lit { @mark == old @mark }
  claim if @is_lit and not old @is_lit {
    @mark == if @had_help and old @mark != :matched_by_ear { :matched } else { :matched_by_ear }
  }

  if not @is_lit and room.accepts(standing(layout)) {
    @is_lit = true
    if @mark != :matched_by_ear {
      @mark = if @had_help { :matched } else { :matched_by_ear }
    }
  }

  @layout = layout
}

// The player has seen the hidden room's ticks, or a hint.
fn Attempt.note_help(edit self) {
  claim identical(self, Attempt { ..old self, had_help: true })

  @had_help = true
}

fn Attempt.start_over(edit self) {
  claim not @is_lit and not @had_help and @mark == old @mark
  claim @layout.size == old @layout.size and every slot in @layout { slot is none }

  self = Attempt { layout: @layout.map(_ => none), mark: @mark }
}
