// Draws a ship and its beam. The pen's origin is the ship's spot.
import browser
import ../rules/grid { Direction, Square }
import ../rules/ship { Ship }
import ./camera { Point, middle_of }
import ./pen { Pen, disc, glow, placed, stroke }

// The curve has this many points for each square of the rope.
const detail = 6

// The dough looks round because it's painted in narrower and lighter strokes.
table Layer | color: Str | width: F64 {
  edge      | "#3d1c0c"  | 1.0
  crust     | "#934718"  | 0.88
  side      | "#bd6a24"  | 0.73
  top       | "#db8d38"  | 0.52
  shine     | "#eeac58"  | 0.24
}

// The beam lights exactly the squares that a tug catches and a landing needs.
pub fn draw_beam(pen: Pen, ship: Ship, rgb: Str, strength: F64) {
  pen.begin_path()
  for square in ship.rope() { pen.rect(square.x, square.y, 1, 1) }
  pen.fill_style = "rgb({rgb} / {strength})"
  pen.fill()
}

pub fn draw_outline(pen: Pen, ship: Ship, rgb: Str) {
  pen.begin_path()
  for square in ship.rope() {
    for side in Direction.all {
      if not ship.rope().has(square.step(side)) { trace_edge(pen, square, side) }
    }
  }

  pen.line_cap = :round
  stroke(pen, "rgb({rgb} / 0.18)", 0.12)
  stroke(pen, "rgb({rgb})", 0.035)
}

fn trace_edge(pen: Pen, square: Square, side: Direction) {
  Point { x, y } = middle_of(square)
  (dx, dy) = (F64(side.dx) / 2.0, F64(side.dy) / 2.0)
  pen.move_to(x + dx - dy, y + dy - dx)
  pen.line_to(x + dx + dy, y + dy + dx)
}

// `plumpness` goes from 0, when the dough is pulled thin, to 1.
pub fn draw_ship(pen: Pen, ship: Ship, plumpness: F64, time: F64) {
  curve = curve_of(ship)
  thickness = 0.26 + 0.32 * plumpness
  pen.line_cap = :round
  pen.line_join = :round
  placed(pen, 0.06, 0.12, () => {
    trace_curve(pen, curve)
    stroke(pen, "rgb(5 5 25 / 0.22)", thickness)
  })

  draw_dough(pen, curve, thickness)
  draw_salt(pen, curve, thickness, time)
  cockpit = curve[cockpit_index(curve.size)]
  placed(pen, cockpit.x, cockpit.y, () => draw_cockpit(pen, 0.56 + 0.44 * plumpness, time))
}

// Which of some points along the rope has the cockpit. A little past halfway, each ship's rope is
// on its belly, clear of the places where it crosses itself.
pub fn cockpit_index(points: Int) -> Int { points * 11 / 20 }

// A faint trace of the dough, to carry it over whatever has been painted on top of it.
pub fn draw_ghost(pen: Pen, ship: Ship) {
  trace_curve(pen, curve_of(ship))
  stroke(pen, "rgb(219 141 56 / 0.25)", 0.2)
}

fn curve_of(ship: Ship) -> List<Point> { smoothed(bulged(ship.rope().map(middle_of))) }

// Smoothing cuts corners, so this first pushes each one outward, and the rope's two ends as well.
fn bulged(stops: [Point]) -> List<Point> {
  List.filled_by(stops.size, i => {
    between_neighbors = stops[max(i - 1, 0)].toward(stops[min(i + 1, stops.size - 1)], 0.5)
    stops[i].toward(between_neighbors, -0.3)
  })
}

// Rounds each corner into a parabola between the middles of its two sides.
fn smoothed(corners: [Point]) -> List<Point> {
  var curve: List<Point> = [corners[0]]
  for i in 1..corners.size - 1 {
    from = corners[i].toward(corners[i - 1], 0.5)
    to = corners[i].toward(corners[i + 1], 0.5)
    for step in 0..detail {
      share = F64(step) / F64(detail)
      curve.push(from.toward(corners[i], share).toward(corners[i].toward(to, share), share))
    }
  }

  curve + [corners[corners.size - 1]]
}

fn trace_curve(pen: Pen, curve: [Point]) {
  pen.begin_path()
  for point in curve { pen.line_to(point.x, point.y) }
}

fn draw_dough(pen: Pen, curve: [Point], thickness: F64) {
  trace_curve(pen, curve)
  for layer in Layer.all { stroke(pen, layer.color, layer.width * thickness) }

  // The two ends are drawn again, to lie over the rest as a pretzel's do. Each layer runs a little
  // further than the one below, which hides the join.
  for strand in [copy curve, curve.reversed()] {
    for i, layer in Layer.all {
      trace_curve(pen, strand[..curve.size / 6 + i])
      stroke(pen, layer.color, layer.width * thickness)
    }
  }
}

// The grains of salt are the ship's running lights.
fn draw_salt(pen: Pen, curve: [Point], thickness: F64, time: F64) {
  for i in 0..curve.size by 3 {
    x = curve[i].x + 0.22 * thickness * (F64(i) * 2.3).sin()
    y = curve[i].y + 0.22 * thickness * (F64(i) * 1.7).cos()
    brightness = 0.5 + 0.5 * (F64(i) * 0.3 - time * 3.0).sin()
    disc(pen, "rgb(255 240 200 / {0.25 * brightness})", x, y, 0.08)
    disc(pen, "#fff8e8", x, y, 0.022 + 0.016 * brightness)
  }
}

fn draw_cockpit(pen: Pen, size: F64, time: F64) {
  pen.scale(size, size)
  glow(pen, "130 240 255", 0.15, 0.0, 0.0, 0.7)
  disc(pen, "#d5dcf5", 0.0, 0.0, 0.44)
  disc(pen, "#1d4a68", 0.0, 0.0, 0.38)
  placed(pen, 0.0, 0.07, () => draw_alien(pen, time))
  disc(pen, "rgb(255 255 255 / 0.4)", -0.22, -0.16, 0.05)
}

// An alien is mostly head, and looks slowly from side to side.
pub fn draw_alien(pen: Pen, time: F64) {
  for side in [-1.0, 1.0] {
    pen.begin_path()
    pen.move_to(side * 0.06, -0.15)
    pen.line_to(side * 0.13, -0.31)
    stroke(pen, "#7df08f", 0.035)
    disc(pen, "#7df08f", side * 0.13, -0.31, 0.045)
  }

  disc(pen, "#7df08f", 0.0, 0.0, 0.22)
  disc(pen, "#ffffff", 0.0, -0.04, 0.105)
  disc(pen, "#15122b", 0.045 * (time * 1.3).sin(), -0.035, 0.055)
  pen.begin_path()
  pen.arc(0, 0.03, 0.11, 0.9, 2.24)
  stroke(pen, "#1c6b3c", 0.03)
}
