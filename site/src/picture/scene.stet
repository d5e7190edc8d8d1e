// Draws one frame, from the ground up.
import browser
import ../rules/game { Game }
import ./camera { Camera, middle_of_car }
import ./cars
import ./pen { Pen }
import ./scenery

pub fn draw(pen: Pen, game: Game) {
  lot = game.now.lot
  scenery.draw_surroundings(pen, lot.ground)
  for i, car in lot.cars {
    cars.draw_car(pen, car, i, middle_of_car(car), cars.parked_angle(car, i))
  }

  scenery.draw_gate(pen, lot.ground, 0.0)
  scenery.draw_lampposts(pen, lot.ground)
}
