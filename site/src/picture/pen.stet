// Simple shapes, for the other files that draw.
import browser
import math { tau }

pub type Pen = CanvasRenderingContext2D

pub fn box(pen: Pen, color: Str, x: F64, y: F64, width: F64, height: F64, radius: F64 = 0.0) {
  pen.fill_style = color
  pen.begin_path()
  pen.round_rect(x, y, width, height, radius)
  pen.fill()
}

pub fn disc(pen: Pen, color: Str, x: F64, y: F64, radius: F64) {
  pen.fill_style = color
  pen.begin_path()
  pen.arc(x, y, radius, 0, tau)
  pen.fill()
}

// A pool of light that fades toward its edge. `rgb` is three numbers, as in "255 200 0".
pub fn glow(pen: Pen, rgb: Str, strength: F64, x: F64, y: F64, radius: F64) {
  light = pen.create_radial_gradient(x, y, 0, x, y, radius)
  light.add_color_stop(0, "rgb({rgb} / {strength})")
  light.add_color_stop(1, "rgb({rgb} / 0)")
  pen.fill_style = light
  pen.fill_rect(x - radius, y - radius, 2.0 * radius, 2.0 * radius)
}

// Strokes the pen's current path.
pub fn stroke(pen: Pen, color: Str, width: F64) {
  pen.stroke_style = color
  pen.line_width = width
  pen.stroke()
}

// Browsers round very small fonts, so this sets a large one and scales it down.
pub fn label(pen: Pen, color: Str, text: Str, x: F64, y: F64, size: F64) {
  placed(pen, x, y, () => {
    pen.scale(size / 40.0, size / 40.0)
    pen.font = "800 40px system-ui, sans-serif"
    pen.text_align = :center
    pen.text_baseline = :middle
    pen.fill_style = color
    pen.fill_text(text, 0, 2)
  })
}

// Draws with the origin at a point, and then puts all of the pen's settings back.
pub fn placed(pen: Pen, x: F64, y: F64, draw: fn()) {
  pen.save()
  pen.translate(x, y)
  draw()
  pen.restore()
}
