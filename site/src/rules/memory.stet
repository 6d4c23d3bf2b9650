// What the player has heard since they came into the room, or started it over. It isn't saved.
import ./closely { Pick, all_echoes }
import ./layout { Layout }
import ./room { Spot }

// The room that a click sounds in. Together is one click that sounds in both.
pub type Source = hidden | yours | together

// What's been heard from a spot. The player's room counts only as it now stands, and only once
// there's the dark room to compare it with.
pub type Heard = nothing | dark_room | both_rooms

pub type Memory {
  // Whether there's been a click in the dark room, even for just one echo.
  pub readonly has_clicked: Bool = false,

  // The spots that the dark room has been heard from, and the bench as it was last heard from each.
  dark_room: Set<Spot> = Set(),
  benches: Map<Spot, Layout> = Map(),

  // The spots that have had a count that was listened for, even if a move has since taken it away.
  pub readonly counted: Set<Spot> = Set(),
}

pub fn Memory.new() -> Memory { Memory {} }

pub fn Memory.note_click(edit self, spot: Spot, source: Source, pick: Pick, bench: Layout) {
  if source != :yours { @has_clicked = true }

  // Only a whole click counts as hearing a room.
  if pick != all_echoes { return }
  if source != :yours { @dark_room.add(spot) }
  if source != :hidden { @benches[spot] = bench }
}

pub fn Memory.note_count(edit self, spot: Spot) { @counted.add(spot) }

pub fn Memory.heard_at(self, spot: Spot, bench: Layout) -> Heard {
  if not @dark_room.has(spot) { return :nothing }
  if @benches.get(spot) == bench { :both_rooms } else { :dark_room }
}
