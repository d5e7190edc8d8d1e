// What a player can do in the air. It's the same on a lot and in a test flight.
import ./game { Game }
import ./grid { Direction, Square }

pub type Maneuver = fly_to(Square) | tug(Direction) | undo

// Returns false if that changes nothing.
pub fn Maneuver.make(self, edit game: Game) -> Bool {
  claim result == (game.now != old game.now)

  (spot, tugs) = (copy game.now.spot, game.now.tugs)
  match self {
    :fly_to(wanted) => game.hover(wanted)
    :tug(direction) => _ = game.tug(direction)
    :undo => game.undo()
  }

  game.now.spot != spot or game.now.tugs != tugs
}
