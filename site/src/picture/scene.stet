// Draws one frame, from the ground up.
import browser
import ../rules/game { Game }
import ../rules/grid { Direction, Square }
import ../rules/landing { Verdict }
import ../rules/lot { Lot }
import ../rules/tug
import ./camera { Point, middle_of, middle_of_car }
import ./cars
import ./marks
import ./motion { Motion }
import ./pen { Pen, disc, placed }
import ./pretzel
import ./scenery

const blue = "110 215 255"
const green = "109 255 176"
const yellow = "255 236 61"
const red = "255 51 85"

// What the rules say about a position. It's worked out when that changes, and not for each frame.
pub type Survey {
  verdict: Verdict,
  caught: List<Int>,
  lit_lampposts: List<Square>,
  open_road: List<Square>,
}

pub fn Survey.new(game: Game) -> Survey {
  verdict = game.verdict()
  var open_road = List<Square>()
  if verdict is :clear | :boxes_in(_) {
    open_road = landing.roads_around(game.now.lot, game.hull()).connected()
  }

  hull = game.hull()
  lit_lampposts = game.now.lot.ground.lampposts.filter(post => hull.has(post))
  Survey { verdict, caught: game.caught(), lit_lampposts, open_road }
}

// `aim` is the tug that the player is pointing at.
pub fn draw(pen: Pen, game: Game, survey: Survey, motion: Motion, aim: Direction?) {
  ground = game.now.lot.ground
  Point { x, y } = motion.ship
  beam = if survey.verdict is :clear { green } else { blue }
  scenery.draw_surroundings(pen, ground)
  placed(pen, 0.5, 0.5, () => marks.draw_open_road(pen, survey.open_road))
  scenery.draw_gate(pen, ground, 0.0)
  placed(pen, x, y, () => pretzel.draw_beam(pen, game.ship, beam, 0.5 + 0.3 * motion.flash()))

  // The dough is painted before what stands under it, so that it hides none of that.
  (sway, plumpness) = (motion.sway(), motion.plumpness())
  placed(
    pen,
    x + sway.x,
    y + sway.y,
    () => pretzel.draw_ship(pen, game.ship, plumpness, motion.age),
  )
  for post in survey.lit_lampposts { marks.draw_island(pen, middle_of(post)) }
  draw_cars(pen, game, survey, motion)
  scenery.draw_lampposts(pen, ground)
  placed(pen, x, y, () => pretzel.draw_outline(pen, game.ship, beam))
  placed(pen, x + sway.x, y + sway.y, () => {
    pretzel.draw_ghost(pen, game.ship)

    // It's solid as it flies in, and fades as it pulls itself thin.
    pen.global_alpha = plumpness
    if plumpness > 0.0 { pretzel.draw_ship(pen, game.ship, plumpness, motion.age) }
  })

  if aim is some(direction) { draw_forecast(pen, game, survey, motion, direction) }
  draw_problems(pen, survey.verdict, motion)
}

fn draw_cars(pen: Pen, game: Game, survey: Survey, motion: Motion) {
  for i, car in game.now.lot.cars {
    at = motion.car_at(i)
    if survey.caught.has(i) { marks.draw_halo(pen, car, at, yellow) }
    if survey.verdict is :boxes_in(trapped) and trapped.has(i) {
      marks.draw_halo(pen, car, at, red)
    }

    cars.draw_car(pen, car, i, at, cars.parked_angle(car, i))
  }
}

// Marks the leading edge of each car that the tug would move, and of each caught car that's stuck.
fn draw_forecast(pen: Pen, game: Game, survey: Survey, motion: Motion, direction: Direction) {
  moves = tug.moving_cars(game.now.lot, game.hull(), direction)
  for i, car in game.now.lot.cars {
    edge = Point(
      motion.cars[i].x + F64(direction.dx * car.width()) / 2.0,
      motion.cars[i].y + F64(direction.dy * car.height()) / 2.0,
    )
    if moves[i] {
      marks.draw_arrow(pen, edge, direction)
    } else if survey.caught.has(i) {
      marks.draw_cross(pen, edge)
    }
  }
}

fn draw_problems(pen: Pen, verdict: Verdict, motion: Motion) {
  if verdict is :on_lampposts(posts) {
    for post in posts {
      at = middle_of(post)
      marks.draw_warning(pen, Point(at.x + 0.25, at.y + 0.25), motion.age)
    }
  }

  if verdict is :boxes_in(trapped) {
    for i in trapped { marks.draw_warning(pen, motion.cars[i], motion.age) }
  }
}

// Draws a lot in the workshop. `held` is a square of the thing that's being moved.
pub fn draw_draft(pen: Pen, lot: Lot, held: Square?) {
  scenery.draw_surroundings(pen, lot.ground)
  scenery.draw_gate(pen, lot.ground, 0.0)
  for car in lot.cars {
    at = middle_of_car(car)
    if held is some(square) and car.covers(square) { marks.draw_halo(pen, car, at, yellow) }

    // An edit renumbers the cars, so here their paint goes by their shape.
    shape = car.length + if car.is_vertical { 3 } else { 0 }
    cars.draw_car(pen, car, shape, at, cars.parked_angle(car, shape))
  }

  if held is some(square) and lot.ground.lampposts.has(square) {
    at = middle_of(square)
    disc(pen, "rgb({yellow})", at.x, at.y, 0.52)
    marks.draw_island(pen, at)
  }

  scenery.draw_lampposts(pen, lot.ground)
}
