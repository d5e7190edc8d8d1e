// Draws the frames after a landing: the ship settles, the crew goes shopping and the cars go home.
import browser
import math { tau }
import ../rules/game { Game }
import ./camera { Point, middle_of }
import ./cars
import ./motion { Motion, ramp, touchdown }
import ./pen { Pen, disc, glow, placed }
import ./pretzel
import ./scenery
import ./traffic { Trip }

// This is in seconds after the player chooses to land.
const gate_opens = 1.3

const confetti_colors: List<Text> = ["#6dffb0", "#ffc45e", "#ff7ad1", "#6ed7ff", "#fff8e8"]

pub fn draw(pen: Pen, game: Game, trips: [Trip], motion: Motion) {
  ground = game.now.lot.ground
  time = motion.since_landing
  scenery.draw_surroundings(pen, ground)
  scenery.draw_gate(pen, ground, ramp(time, touchdown, gate_opens))
  placed(pen, motion.ship.x, motion.ship.y, () => {
    descent = ramp(time, 0.0, touchdown)
    pretzel.draw_beam(pen, game.ship, "109 255 176", 0.5 - 0.43 * descent)
    pretzel.draw_ship(pen, game.ship, descent, motion.age)
  })

  // The dough bulges a little past its squares' corners, and mustn't seem to rest on a car.
  draw_traffic(pen, game, trips, motion)
  scenery.draw_lampposts(pen, ground)
  draw_shoppers(pen, game, time - gate_opens)
  draw_confetti(pen, game, time - touchdown)
}

fn draw_traffic(pen: Pen, game: Game, trips: [Trip], motion: Motion) {
  time = motion.since_landing - gate_opens
  for i, car in game.now.lot.cars {
    if trips[i].has_begun(time) {
      (at, angle) = trips[i].pose(time)
      ahead = F64(car.length) / 2.0 + 0.25
      glow(pen, "255 247 207", 0.35, at.x + ahead * angle.cos(), at.y + ahead * angle.sin(), 0.7)
      cars.draw_car(pen, car, i, at, angle)
    } else {
      cars.draw_car(pen, car, i, motion.cars[i], cars.parked_angle(car, i))
    }
  }
}

// The crew hops from the cockpit to the mall's doors, in a line that never ends.
fn draw_shoppers(pen: Pen, game: Game, time: F64) {
  hull = game.hull()
  hatch = middle_of(hull[pretzel.cockpit_index(hull.size)])
  doors = Point(F64(game.now.lot.ground.width) / 2.0, -0.7)
  for i in 0..5 {
    laps = time / 4.0 - F64(i) / 5.0
    if laps <= 0.0 { continue }
    share = laps - laps.floor()
    at = hatch.toward(doors, share)
    size = 0.85 * ramp(share, 0.0, 0.1) * (1.0 - ramp(share, 0.93, 1.0))
    placed(pen, at.x + 0.2 * (share * tau).sin(), at.y - 0.18 * (share * 30.0).sin().abs(), () => {
      pen.scale(size, size)
      pretzel.draw_alien(pen, time + F64(i))
    })
  }
}

fn draw_confetti(pen: Pen, game: Game, time: F64) {
  if not (0.0 < time < 1.5) { return }
  hull = game.hull()
  for i in 0..120 {
    from = middle_of(hull[i % hull.size])
    angle = F64(i) * 2.4
    distance = (0.6 + 0.35 * F64(i % 7)) * (1.0 - (-4.0 * time).exp())
    (x, y) = (from.x + distance * angle.cos(), from.y + distance * angle.sin())
    disc(pen, confetti_colors[i % confetti_colors.size], x, y, 0.05 * (1.5 - time))
  }
}
