// Draws cars from above. Each is drawn facing right, about its own middle, and then turned.
import browser
import math { tau }
import ../rules/car { Car }
import ./camera { Point }
import ./pen { Pen, box, placed }

const paints: List<Text> = [
  "#ef5d68", "#4aa8ff", "#eef0fa", "#a782f5", "#2ec4c9", "#ff8fc7", "#6f7ff2", "#b4c2d6",
]

const glass = "#18203b"

// A car's number decides its paint and which way it faces, so it keeps them as it's moved.
pub fn parked_angle(car: Car, number: Int) -> F64 {
  quarter_turns = (if car.is_vertical { 1 } else { 0 }) + (if number % 3 == 1 { 2 } else { 0 })
  F64(quarter_turns) * tau / 4.0
}

pub fn draw_car(pen: Pen, car: Car, number: Int, at: Point, angle: F64) {
  half = F64(car.length) / 2.0 - 0.12
  placed(pen, at.x, at.y, () => {
    pen.rotate(angle)
    draw_body(pen, paints[number % paints.size], half)
    match car.length {
      1 => draw_cabin(pen, paints[number % paints.size], -0.25, 0.5)
      2 => draw_cabin(pen, paints[number % paints.size], -0.6, 1.04)
      else => draw_bus_roof(pen, half)
    }
  })
}

fn draw_body(pen: Pen, paint: Str, half: F64) {
  box(pen, "rgb(5 5 20 / 0.35)", -half - 0.04, -0.37, 2.0 * half + 0.08, 0.74, radius: 0.24)
  for axle in [-half * 0.56, half * 0.56] {
    box(pen, "#0b0c18", axle - 0.11, -0.355, 0.22, 0.71, radius: 0.04)
  }

  box(pen, paint, -half, -0.32, 2.0 * half, 0.64, radius: if half > 1.0 { 0.1 } else { 0.2 })
  for side in [-0.24, 0.11] {
    box(pen, "#fff7cf", half - 0.09, side, 0.07, 0.13, radius: 0.035)
    box(pen, "#b3203a", -half + 0.02, side, 0.05, 0.13, radius: 0.025)
  }
}

fn draw_cabin(pen: Pen, paint: Str, back: F64, length: F64) {
  box(pen, glass, back, -0.265, length, 0.53, radius: 0.14)
  box(pen, "rgb(150 200 255 / 0.4)", back + length * 0.8, -0.19, length * 0.08, 0.24, radius: 0.04)
  box(pen, paint, back + length * 0.16, -0.22, length * 0.55, 0.44, radius: 0.07)
  box(pen, "rgb(255 255 255 / 0.2)", back + length * 0.16, -0.22, length * 0.55, 0.44, radius: 0.07)
}

fn draw_bus_roof(pen: Pen, half: F64) {
  box(pen, glass, half - 0.34, -0.27, 0.2, 0.54, radius: 0.06)
  for i in 0..6 {
    for side in [-0.29, 0.22] {
      box(pen, glass, -half + 0.16 + F64(i) * 0.37, side, 0.3, 0.07, radius: 0.02)
    }
  }

  for x in [-0.95, 0.3] {
    box(pen, "rgb(20 20 60 / 0.22)", x, -0.13, 0.4, 0.26, radius: 0.05)
  }
}
