// One attempt at one lot. Everything that a player does to the lot goes through a Game.
import extra/undo
import ./grid { Direction, Square }
import ./landing { Verdict }
import ./lot { Lot }
import ./ship { Ship }
import ./tug { is_caught, tugged }

pub data Position { lot: Lot, spot: Square, tugs: Int = 0 }

pub type Game {
  pub readonly ship: Ship,
  pub readonly now: Position,
  pub readonly has_landed: Bool = false,
  history: undo.History<Position>,
}
  claim if @has_landed { landing.may_land(@now.lot, @ship.hull_at(@now.spot)) }
  claim @history.max_steps == 1000
  // No move swaps the ship, and a landing is final.
  claim every method {
    @ship == old @ship and if old @has_landed { identical(self, old self) }
  }

// The ship arrives over the middle of the lot.
pub fn Game.new(ship: Ship, take lot: Lot) -> Game {
  claim result.ship == ship and result.now.lot == old lot and result.now.tugs == 0
  claim not result.has_landed and not result.can_undo()

  spot = Square((lot.ground.width - ship.width) / 2, (lot.ground.height - ship.height) / 2)
  Game { ship, now: Position { lot, spot }, history: undo.History<Position>.new() }
}

pub fn Game.hull(self) -> List<Square> {
  claim result == @ship.hull_at(@now.spot)

  @ship.hull_at(@now.spot)
}

pub fn Game.caught(self) -> List<Int> {
  claim @now.lot.names_cars_once(result)
  claim every i, car in @now.lot.cars { result.has(i) == car.is_under(@hull()) }

  beam = @hull()
  @now.lot.cars_where(car => is_caught(car, beam))
}

pub fn Game.verdict(self) -> Verdict {
  claim result == landing.judge(@now.lot, @ship.hull_at(@now.spot))

  landing.judge(@now.lot, @hull())
}

pub fn Game.hover(edit self, spot: Square) {
  claim @now.lot == old @now.lot and @now.tugs == old @now.tugs
  claim @has_landed == old @has_landed and identical(@history, old @history)
  claim @has_landed or @now.spot == @ship.nearest_spot(spot, @now.lot.ground)

  if not @has_landed { @now.spot = @ship.nearest_spot(spot, @now.lot.ground) }
}

// A tug that moves nothing isn't counted, and returns false.
pub fn Game.tug(edit self, direction: Direction) -> Bool {
  claim @has_landed == old @has_landed and @now.spot == old @now.spot
  claim if @has_landed {
    not result
  } else {
    @now.lot == tugged(old @now.lot, old @hull(), direction)
  }

  claim result == (@now.lot != old @now.lot)
  claim @now.tugs == old @now.tugs + if result { 1 } else { 0 }
  claim if result {
    @can_undo() and last_recorded(@history, @now) == old @now
  } else {
    identical(self, old self)
  }

  if @has_landed { return false }
  lot = tugged(@now.lot, @hull(), direction)
  if lot == @now.lot { return false }
  @history.record(@now)
  @now.lot = lot
  @now.tugs += 1
  true
}

pub fn Game.land(edit self) -> Bool {
  claim result == (not old @has_landed and landing.may_land(@now.lot, @hull()))
  claim @has_landed == (result or old @has_landed)
  claim @now == old @now and identical(@history, old @history)

  if @has_landed or @verdict() is not :clear { return false }
  @has_landed = true
  true
}

pub fn Game.can_undo(self) -> Bool { not @has_landed and @history.can_undo() }

// Takes back the last tug, and returns the ship to where that was made.
pub fn Game.undo(edit self) {
  claim @has_landed == old @has_landed
  claim if old @can_undo() {
    old last_recorded(@history, @now) == @now
  } else {
    identical(self, old self)
  }

  if not @has_landed { @history.undo(edit @now) }
}

// The position that an undo would bring back. A History doesn't show it, so this asks a copy.
fn last_recorded(take history: undo.History<Position>, take position: Position) -> Position? {
  if history.undo(edit position) { position } else { none }
}

// Flying leaves the history alone, so this says that it doesn't change what an undo brings back.
pub proof fn undo_goes_by_history_alone(game: Game, flown: Position) {
  claim last_recorded(game.history, flown) == last_recorded(game.history, game.now)
}

// However the game went, a ship on the ground isn't standing on anyone's car.
pub proof fn no_car_is_crushed(game: Game) {
  require game.has_landed
  claim every car in game.now.lot.cars {
    every square in game.hull() { not car.covers(square) }
  }
}
