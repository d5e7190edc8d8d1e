// Draws one frame, from the ground up.
import browser
import ../rules/game { Game }
import ./cars
import ./motion { Motion }
import ./pen { Pen, placed }
import ./pretzel
import ./scenery

const beam_blue = "110 215 255"

pub fn draw(pen: Pen, game: Game, motion: Motion) {
  lot = game.now.lot
  (x, y) = (motion.ship.x, motion.ship.y)
  scenery.draw_surroundings(pen, lot.ground)
  placed(pen, x, y, () => pretzel.draw_beam(pen, game.ship, beam_blue, 0.26))
  for i, car in lot.cars {
    cars.draw_car(pen, car, i, motion.cars[i], cars.parked_angle(car, i))
  }

  scenery.draw_gate(pen, lot.ground, 0.0)
  scenery.draw_lampposts(pen, lot.ground)
  placed(pen, x, y, () => {
    pretzel.draw_outline(pen, game.ship, beam_blue)
    pretzel.draw_ship(pen, game.ship, motion.plumpness(), motion.age)
  })
}
