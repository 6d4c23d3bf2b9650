// How the bench compares with the dark room at each spot, even in the middle of a move. This would
// give the room away, so the claims in app.stet say who may ask.
import ./game
import ./hands
import ./rules/layout { standing }
import ./rules/pairing { Comparison }
import ./rules/room { Spot }

live by_spot = compare_all()

// This has a name so that those claims can allow it.
fn compare_all() -> List<Comparison> {
  Spot.all.map(spot => game.room.compare(standing(hands.layout), spot))
}

pub fn at(spot: Spot) -> Comparison { @by_spot[Int(spot)] }
