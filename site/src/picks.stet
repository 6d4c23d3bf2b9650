// The echo that the player has picked at each spot, and the total that's shown beside it.
import ./game
import ./heard
import ./listening
import ./rules/aids { ShownPick }
import ./rules/closely { Pick, all_echoes }
import ./rules/room { Spot }

var asked = Map<Spot, Pick>()

live shown = show_all()

// A claim in app.stet lets only this function ask for a pick's total.
fn show_all() -> List<ShownPick> {
  Spot.all.map(spot => {
    pick = @asked.get(spot) else all_echoes
    aids.pick_on_show(game.current, game.room, spot, heard.counted.has(spot), pick)
  })
}

pub fn at(spot: Spot) -> Pick { @shown[Int(spot)].pick }

pub fn total_at(spot: Spot) -> Int? { @shown[Int(spot)].total }

pub fn can_step(spot: Spot, by: Int) -> Bool {
  all_echoes <= at(spot) + by <= @shown[Int(spot)].last
}

pub fn step(spot: Spot, by: Int) {
  if can_step(spot, by) { choose(spot, at(spot) + by) }
}

pub fn choose(spot: Spot, pick: Pick) {
  @asked[spot] = pick
  listening.answer_pick(spot)
}

pub fn forget_at(spot: Spot) { @asked[spot] = all_echoes }

pub fn forget() { @asked.clear() }
