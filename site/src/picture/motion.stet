// Where things are drawn. The game changes at once and the picture glides after it, so no input
// ever has to wait for an animation.
import ../rules/game { Game }
import ../rules/grid { Direction }
import ./camera { Point, corner_of, middle_of_car }

// The seconds that the ship takes to come down.
pub const touchdown = 0.7

// A tug that has just been made. `stuck` has the cars that it caught but couldn't move.
pub data Jolt { direction: Direction, stuck: List<Int>, age: F64 = 0.0 }

// Times are in seconds, and `age` counts from when the ship began to fly in.
pub data Motion {
  cars: List<Point>,
  ship: Point,
  // The camera follows this, which is where the ship would be if it didn't have to fly in.
  focus: Point,
  age: F64 = 0.0,
  since_landing: F64 = 0.0,
  jolt: Jolt? = none,
}

pub fn Motion.new(game: Game) -> Motion {
  cars = game.now.lot.cars.map(middle_of_car)
  Motion { cars, ship: Point(-9.0, -5.0), focus: corner_of(game.now.spot) }
}

pub fn Motion.follow(edit self, game: Game, seconds: F64) {
  @age += seconds
  @since_landing = if game.has_landed { @since_landing + seconds } else { 0.0 }
  if edit @jolt is some(jolt) { jolt.age += seconds }
  ship_speed = if @age < 1.0 { 5.0 } else { 22.0 }
  share = 1.0 - (-ship_speed * seconds).exp()
  @ship = @ship.toward(corner_of(game.now.spot), share)
  @focus = @focus.toward(corner_of(game.now.spot), share)
  for i, car in game.now.lot.cars {
    @cars[i] = @cars[i].toward(middle_of_car(car), 1.0 - (-12.0 * seconds).exp())
  }
}

// A still picture, for people who ask for less motion. It's from just after the ship's arrival, or
// from the moment that it touches down.
pub fn at_rest(game: Game) -> Motion {
  Motion { ..Motion(game), ship: corner_of(game.now.spot), age: 2.0, since_landing: touchdown }
}

// How much is left of the latest tug's flash, from 1 down to 0.
pub fn Motion.flash(self) -> F64 {
  jolt = @jolt else return 0.0
  1.0 - ramp(jolt.age, 0.0, 0.45)
}

// A stuck car rattles where it stands.
pub fn Motion.car_at(self, i: Int) -> Point {
  jolt = @jolt else return @cars[i]
  if not jolt.stuck.has(i) { return @cars[i] }
  @cars[i].moved(jolt.direction, 0.07 * @flash() * (jolt.age * 45.0).sin())
}

// The ship bobs over its beam, and heaves in the direction of a tug.
pub fn Motion.sway(self) -> Point {
  bob = Point(0.0, 0.025 * (@age * 2.0).sin())
  jolt = @jolt else return bob
  bob.moved(jolt.direction, @flash() * (1.0 - @flash()))
}

// The ship flies in plump, and then pulls itself thin so that the player can see under it.
pub fn Motion.plumpness(self) -> F64 { 1.0 - ramp(@age, 0.9, 1.5) }

// Eases from 0 to 1 as `time` goes from `start` to `end`.
pub fn ramp(time: F64, start: F64, end: F64) -> F64 {
  share = ((time - start) / (end - start)).clamp(0.0, 1.0)
  share * share * (3.0 - 2.0 * share)
}
