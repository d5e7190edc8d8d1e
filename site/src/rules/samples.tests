// Small lots for the tests of the rules.
import random
import ./car { Car, Length }
import ./game { Game }
import ./grid { Direction, Square }
import ./lot { Ground, Lot }
import ./plan

// Reads a plan whose rows are separated by spaces.
pub fn lot_of(rows: Str) -> Lot {
  plan.parse(rows.replace(" ", "\n")) else panic("a test's plan is malformed")
}

pub fn rows_of(lot: Lot) -> Text { plan.write(lot).replace("\n", " ") }

pub fn random_square(edit rng: random.Rng) -> Square { Square(rng.below(6), rng.below(5)) }

pub fn random_car(first: Square, edit rng: random.Rng) -> Car {
  Car { first, length: 1 + rng.below(3), is_vertical: rng.chance(0.5) }
}

// A lot of 6 by 5 squares, which is anything from empty to packed.
pub fn random_lot(edit rng: random.Rng) -> Lot {
  lampposts = List.filled_by(rng.below(3), _ => random_square(edit rng))
  var lot = Lot(Ground { width: 6, height: 5, lampposts, exit: Square(rng.below(6), 4) })
  for _ in 0..rng.below(25) { _ = lot.park(random_car(random_square(edit rng), edit rng)) }
  lot
}

// This is worked out apart from `Car.covers`, so that the models don't share its mistakes.
pub fn squares_of(car: Car) -> List<Square> {
  (x, y) = (car.first.x, car.first.y)
  List.filled_by(car.length, i => if car.is_vertical { Square(x, y + i) } else { Square(x + i, y) })
}

// Flies anywhere and tugs, which may move nothing.
pub fn tug_at_random(edit game: Game, edit rng: random.Rng) {
  game.hover(Square(rng.between(-4, 6), rng.between(-2, 4)))
  _ = game.tug(Direction.all[rng.below(4)])
}
