// A hidden room, and the rule for when the player's room matches it.
import ./echoes { Echo, echoes }
import ./geometry { Point }
import ./pairing { Comparison }
import ./panel { Panel, walls_of }

pub table Spot | letter: Str {
  a            | "A"
  b            | "B"
  c            | "C"
}

// The spots are in the same places on both floors.
pub data Room { title: Text, note: Text, spots: [Point; 3], panels: List<Panel> }

pub fn Room.place_of(self, spot: Spot) -> Point { @spots[Int(spot)] }

// What a click from this spot would give back if these were the walls.
pub fn Room.echoes_of(self, panels: [Panel], spot: Spot) -> List<Echo> {
  echoes(walls_of(panels), @place_of(spot))
}

pub fn Room.compare(self, built: [Panel], spot: Spot) -> Comparison {
  claim result.hidden == @echoes_of(@panels, spot) and result.built == @echoes_of(built, spot)

  pairing.compare(@echoes_of(@panels, spot), @echoes_of(built, spot))
}

pub fn Room.accepts(self, built: [Panel]) -> Bool {
  // Only the echoes count, and not where the walls stand.
  claim result == every spot: Spot {
    pairing.can_all_pair(@echoes_of(@panels, spot), @echoes_of(built, spot))
  }

  Spot.all.all(spot => @compare(built, spot).is_match())
}

// No room is impossible.
pub proof fn a_copy_is_accepted(room: Room) {
  claim room.accepts(room.panels)

  prove every spot: Spot {
    pairing.can_all_pair(room.echoes_of(room.panels, spot), room.echoes_of(room.panels, spot))
  } by {
    pairing.same_echoes_pair(room.echoes_of(room.panels, spot))
  }
}
