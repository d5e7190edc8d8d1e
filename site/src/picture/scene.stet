// Draws one frame, from the ground up.
import browser
import ../rules/game { Game }
import ../rules/grid { Direction, Square }
import ../rules/landing { Verdict }
import ../rules/tug
import ./camera { Point, middle_of }
import ./cars
import ./marks
import ./motion { Motion }
import ./pen { Pen, placed }
import ./pretzel
import ./scenery

const blue = "110 215 255"
const green = "109 255 176"
const red = "255 51 85"

// What the rules say about a position. It's worked out when that changes, and not for each frame.
pub type Survey { verdict: Verdict, caught: List<Int>, open_road: List<Square> }

pub fn Survey.new(game: Game) -> Survey {
  verdict = game.verdict()
  var open_road = List<Square>()
  if verdict is :clear | :boxes_in(_) {
    open_road = landing.roads_around(game.now.lot, game.hull()).connected()
  }

  Survey { verdict, caught: game.caught(), open_road }
}

// `aim` is the tug that the player is pointing at.
pub fn draw(pen: Pen, game: Game, survey: Survey, motion: Motion, aim: Direction?) {
  ground = game.now.lot.ground
  Point { x, y } = motion.ship
  beam = if survey.verdict is :clear { green } else { blue }
  scenery.draw_surroundings(pen, ground)
  placed(pen, 0.5, 0.5, () => marks.draw_open_road(pen, survey.open_road))
  scenery.draw_gate(pen, ground, 0.0)
  placed(pen, x, y, () => pretzel.draw_beam(pen, game.ship, beam, 0.26 + 0.4 * motion.flash()))
  draw_cars(pen, game, survey, motion)
  scenery.draw_lampposts(pen, ground)
  placed(pen, x, y, () => {
    pretzel.draw_outline(pen, game.ship, beam)
    sway = motion.sway()
    pen.translate(sway.x, sway.y)
    pretzel.draw_ship(pen, game.ship, motion.plumpness(), motion.age)
  })

  if aim is some(direction) { draw_forecast(pen, game, survey, motion, direction) }
  draw_problems(pen, survey.verdict, motion)
}

fn draw_cars(pen: Pen, game: Game, survey: Survey, motion: Motion) {
  for i, car in game.now.lot.cars {
    at = motion.car_at(i)
    if survey.caught.has(i) { marks.draw_halo(pen, car, at, blue) }
    if survey.verdict is :boxes_in(trapped) and trapped.has(i) {
      marks.draw_halo(pen, car, at, red)
    }

    cars.draw_car(pen, car, i, at, cars.parked_angle(car, i))
  }
}

// Marks the leading edge of each car that the tug would move, and of each caught car that's stuck.
fn draw_forecast(pen: Pen, game: Game, survey: Survey, motion: Motion, direction: Direction) {
  moves = tug.moving_cars(game.now.lot, game.hull(), direction)
  for i, car in game.now.lot.cars {
    edge = Point(
      motion.cars[i].x + F64(direction.dx * car.width()) / 2.0,
      motion.cars[i].y + F64(direction.dy * car.height()) / 2.0,
    )
    if moves[i] {
      marks.draw_arrow(pen, edge, direction)
    } else if survey.caught.has(i) {
      marks.draw_cross(pen, edge)
    }
  }
}

fn draw_problems(pen: Pen, verdict: Verdict, motion: Motion) {
  if verdict is :on_lampposts(posts) {
    for post in posts {
      at = middle_of(post)
      marks.draw_warning(pen, Point(at.x + 0.25, at.y + 0.25), motion.age)
    }
  }

  if verdict is :boxes_in(trapped) {
    for i in trapped { marks.draw_warning(pen, motion.cars[i], motion.age) }
  }
}
