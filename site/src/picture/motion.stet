// Where things are drawn. The game changes at once and the picture glides after it, so no input
// ever has to wait for an animation.
import ../rules/game { Game }
import ./camera { Point, corner_of, middle_of_car }

// Times are in seconds, and `age` counts from when the ship began to fly in.
pub data Motion { cars: List<Point>, ship: Point, age: F64 = 0.0 }

pub fn Motion.new(game: Game) -> Motion {
  Motion { cars: game.now.lot.cars.map(middle_of_car), ship: Point(-9.0, -5.0) }
}

pub fn Motion.follow(edit self, game: Game, seconds: F64) {
  @age += seconds
  ship_speed = if @age < 1.0 { 5.0 } else { 22.0 }
  @ship = @ship.toward(corner_of(game.now.spot), 1.0 - (-ship_speed * seconds).exp())
  for i, car in game.now.lot.cars {
    @cars[i] = @cars[i].toward(middle_of_car(car), 1.0 - (-12.0 * seconds).exp())
  }
}

// The ship flies in plump, and then pulls itself thin so that the player can see under it.
pub fn Motion.plumpness(self) -> F64 { 1.0 - ramp(@age, 0.9, 1.5) }

// Eases from 0 to 1 as `time` goes from `start` to `end`.
pub fn ramp(time: F64, start: F64, end: F64) -> F64 {
  share = ((time - start) / (end - start)).clamp(0.0, 1.0)
  share * share * (3.0 - 2.0 * share)
}
