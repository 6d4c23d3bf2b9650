// The player's attempts at all the rooms, and the one way to change them.
import json { Json }
import ./attempt { Attempt, Mark, Step }
import ./room { Room }

pub type Progress { attempts: Map<Int, Attempt> = Map() }
pub Progress is Json

pub fn Progress.new() -> Progress { Progress {} }

pub fn Progress.read(text: Str) -> Progress? { json.try_decode<Progress>(text) else salvage(text) }

// Reads each room's attempt by itself, so that damage to one doesn't cost the player the others.
fn salvage(text: Str) -> Progress? {
  saved = json.parse(text) catch _ { return none }
  var attempts = Map<Int, Attempt>()
  for entry in try saved.at("attempts").as_list() {
    number = entry.item(0).as_int() else continue
    attempts[number] = Attempt.salvage(entry.item(1))
  }

  Progress { attempts }
}

pub fn Progress.mark_at(self, number: Int) -> Mark { @attempts.get(number)?.mark else :unmatched }

// An attempt that doesn't suit its room is set aside, and only its mark is kept.
pub fn Progress.attempt_at(self, number: Int, room: Room) -> Attempt {
  claim result.suits(room) and result.mark == @mark_at(number)

  if @attempts.get(number) is some(found) and found.suits(room) { return found }
  Attempt(room, mark: @mark_at(number))
}

pub fn Progress.record(edit self, number: Int, room: Room, step: Step) {
  require step.suits(room)
  claim @attempt_at(number, room) == (old self).attempt_at(number, room).after(room, step)
  claim every other: Int {
    other == number or @attempts.get(other) == (old @attempts).get(other)
  }

  // Whatever was saved, playing never costs the player a match that they've made.
  claim every any_room: Int { Int(@mark_at(any_room)) >= Int((old self).mark_at(any_room)) }

  @attempts[number] = @attempt_at(number, room).after(room, step)
}
