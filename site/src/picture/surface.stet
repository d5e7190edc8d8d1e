// Gets a canvas ready for a frame.
import browser
import ./camera { Camera, Point, rounded }
import ./pen { Pen }

// This is in CSS pixels.
pub fn size_of(canvas: HTMLCanvasElement) -> Point {
  Point(F64(max(canvas.client_width, 1)), F64(max(canvas.client_height, 1)))
}

// Gives the canvas a pixel for each of the screen's, and makes the pen measure in squares.
pub fn fit(canvas: HTMLCanvasElement, pen: Pen, camera: Camera) {
  shown = size_of(canvas)
  ratio = window.device_pixel_ratio
  width = rounded(shown.x * ratio)
  height = rounded(shown.y * ratio)
  if canvas.width != width { canvas.width = width }
  if canvas.height != height { canvas.height = height }

  Camera { origin, scale } = camera
  pen.set_transform(scale * ratio, 0, 0, scale * ratio, origin.x * ratio, origin.y * ratio)
}
