// Draws the marks that explain a position: what's caught, what's blocked and what's boxed in.
import browser
import ../rules/car { Car }
import ../rules/grid { Direction, Square }
import ./camera { Point }
import ./pen { Pen, box, disc, label, placed, stroke }

const alarm = "#ff3355"

// The open road has four dots to a square. At exactly a quarter, a line's last dot would fall on
// its very end, where the browser leaves it out.
const dot_spacing = 0.2499

// The dark rim sets a halo off from the beam and the dough.
pub fn draw_halo(pen: Pen, car: Car, at: Point, rgb: Str) {
  draw_mat(pen, "#14152a", car, at, 0.01)
  draw_mat(pen, "rgb({rgb})", car, at, 0.04)
}

fn draw_mat(pen: Pen, color: Str, car: Car, at: Point, inset: F64) {
  (width, height) = (F64(car.width()) - 2.0 * inset, F64(car.height()) - 2.0 * inset)
  box(pen, color, at.x - width / 2.0, at.y - height / 2.0, width, height, radius: 0.32 - inset)
}

// A lamppost is too slight to be seen against the beam or the dough, so it stands on this.
pub fn draw_island(pen: Pen, at: Point) { disc(pen, "#14152a", at.x, at.y, 0.44) }

// These are the squares that would still lead to the exit after a landing.
pub fn draw_open_road(pen: Pen, squares: [Square]) {
  pen.begin_path()
  for square in squares {
    for next in [square.step(:right), square.step(:down)] {
      if squares.has(next) {
        pen.move_to(F64(square.x), F64(square.y))
        pen.line_to(F64(next.x), F64(next.y))
      }
    }
  }

  pen.line_cap = :round
  pen.set_line_dash([0.0, dot_spacing])
  stroke(pen, "#58c98e", 0.07)
}

pub fn draw_warning(pen: Pen, at: Point, time: F64) {
  size = 0.19 + 0.015 * (time * 6.0).sin()
  draw_badge(pen, alarm, at, size)
  label(pen, "#ffffff", "!", at.x, at.y, size * 1.5)
}

pub fn draw_cross(pen: Pen, at: Point) {
  draw_badge(pen, alarm, at, 0.19)
  pen.begin_path()
  for slope in [-0.07, 0.07] {
    pen.move_to(at.x - 0.07, at.y - slope)
    pen.line_to(at.x + 0.07, at.y + slope)
  }

  stroke(pen, "#ffffff", 0.05)
}

pub fn draw_arrow(pen: Pen, at: Point, direction: Direction) {
  draw_badge(pen, "#11a35c", at, 0.19)
  placed(pen, at.x, at.y, () => {
    pen.rotate(F64(direction.dy).atan2(F64(direction.dx)))
    pen.begin_path()
    for (x, y) in [(-0.04, -0.09), (0.05, 0.0), (-0.04, 0.09)] { pen.line_to(x, y) }
    stroke(pen, "#ffffff", 0.05)
  })
}

fn draw_badge(pen: Pen, color: Str, at: Point, radius: F64) {
  disc(pen, "#ffffff", at.x, at.y, radius + 0.03)
  disc(pen, color, at.x, at.y, radius)
}
