// One attempt at one lot. Everything that a player does to the lot goes through a Game.
import ./grid { Direction, Square }
import ./landing { Verdict }
import ./lot { Lot }
import ./ship { Ship }
import ./tug { is_caught, tugged }

const max_undos = 1000

pub data Position { lot: Lot, spot: Square, tugs: Int = 0 }

// A counted tug, and the position that it was made in.
pub data Tug { from: Position, direction: Direction }

pub type Game {
  pub readonly ship: Ship,
  pub readonly now: Position,
  pub readonly has_landed: Bool = false,
  // Every tug that counts, oldest first. Only the last `undos` of them can be taken back.
  pub readonly history: List<Tug> = [],
  pub readonly undos: Int = 0,
}
  claim if @has_landed { landing.may_land(@now.lot, @ship.hull_at(@now.spot)) }
  claim 0 <= @undos <= min(@history.size, 1000)
  // The rules lead from the start to where the cars are now, in just the tugs that are counted.
  claim @now.tugs == @history.size and @lot_after(@now.tugs) == @now.lot
  claim every i, made in @history {
    made.from.tugs == i
      and @lot_after(i) == made.from.lot
      and @lot_after(i + 1) == tugged(made.from.lot, @ship.hull_at(made.from.spot), made.direction)
      and @lot_after(i + 1) != made.from.lot
  }
  // No move swaps the ship or the start, and a landing is final.
  claim every method {
    @ship == old @ship
      and @lot_after(0) == old @lot_after(0)
      and if old @has_landed { identical(self, old self) }
  }

// The ship arrives over the middle of the lot.
pub fn Game.new(ship: Ship, take lot: Lot) -> Game {
  claim result.ship == ship and result.now.lot == old lot and result.now.tugs == 0
  claim not result.has_landed and not result.can_undo()

  spot = Square((lot.ground.width - ship.width) / 2, (lot.ground.height - ship.height) / 2)
  Game { ship, now: Position { lot, spot } }
}

// The lot as it was when the count stood at `tugs`.
pub fn Game.lot_after(self, tugs: Int) -> read Lot {
  if tugs == @history.size { @now.lot } else { @history[tugs].from.lot }
}

pub fn Game.hull(self) -> List<Square> {
  claim result == @ship.hull_at(@now.spot)

  @ship.hull_at(@now.spot)
}

pub fn Game.caught(self) -> List<Int> {
  claim @now.lot.names_cars_once(result)
  claim every i, car in @now.lot.cars { result.has(i) == car.is_under(@hull()) }

  beam = @hull()
  @now.lot.cars_where(car => is_caught(car, beam))
}

pub fn Game.verdict(self) -> Verdict {
  claim result == landing.judge(@now.lot, @ship.hull_at(@now.spot))

  landing.judge(@now.lot, @hull())
}

pub fn Game.hover(edit self, spot: Square) {
  claim @now.lot == old @now.lot and @now.tugs == old @now.tugs
  claim @has_landed == old @has_landed
    and identical(@history, old @history)
    and @undos == old @undos
  claim @has_landed or @now.spot == @ship.nearest_spot(spot, @now.lot.ground)

  if not @has_landed { @now.spot = @ship.nearest_spot(spot, @now.lot.ground) }
}

// A tug that moves nothing isn't counted, and returns false.
pub fn Game.tug(edit self, direction: Direction) -> Bool {
  claim @has_landed == old @has_landed and @now.spot == old @now.spot
  claim if @has_landed {
    not result
  } else {
    @now.lot == tugged(old @now.lot, old @hull(), direction)
  }

  claim result == (@now.lot != old @now.lot)
  claim @now.tugs == old @now.tugs + if result { 1 } else { 0 }
  claim if result {
    @can_undo()
      and @undos == min(old @undos + 1, 1000)
      and @history == old @history + [Tug { from: old @now, direction }]
  } else {
    identical(self, old self)
  }

  if @has_landed { return false }
  lot = tugged(@now.lot, @hull(), direction)
  if lot == @now.lot { return false }
  @history.push(Tug { from: @now, direction })
  @undos = min(@undos + 1, max_undos)
  @now.lot = lot
  @now.tugs += 1
  true
}

pub fn Game.land(edit self) -> Bool {
  claim result == (not old @has_landed and landing.may_land(@now.lot, @hull()))
  claim @has_landed == (result or old @has_landed)
  claim @now == old @now and identical(@history, old @history)

  if @has_landed or @verdict() is not :clear { return false }
  @has_landed = true
  true
}

pub fn Game.is_unfinished(self) -> Bool { @now.tugs > 0 and not @has_landed }

pub fn Game.can_undo(self) -> Bool { not @has_landed and @undos > 0 }

// Takes back the last tug, and returns the ship to where that was made.
pub fn Game.undo(edit self) {
  claim @has_landed == old @has_landed
  claim if old @can_undo() {
    @now == (old @history)[old @now.tugs - 1].from
      and @history == (old @history)[..@now.tugs]
      and @undos == old @undos - 1
  } else {
    identical(self, old self)
  }

  if not @can_undo() { return }
  @now = (@history.pop() else panic("there's a tug for each undo")).from
  @undos -= 1
}

// A game that's played again from its start mustn't get back the undos that it had outrun.
pub fn Game.limit_undos(edit self, undos: Int) {
  require 0 <= undos <= @undos and not @has_landed
  claim identical(self, Game { ..old self, undos })

  @undos = undos
}

// However the game went, a ship on the ground isn't standing on anyone's car.
pub proof fn no_car_is_crushed(game: Game) {
  require game.has_landed
  claim every car in game.now.lot.cars {
    every square in game.hull() { not car.covers(square) }
  }
}
