// The canvas, and the controls that lie over it.
import browser
import ./picture/camera { Camera, Point }
import ./picture/pen { Pen }
import ./picture/scene
import ./session

// The canvas's size, in CSS pixels.
var size = Point(800.0, 600.0)
live view_of_lot = Camera(session.game.now.lot.ground, @size.x, @size.y)

pub view Stage() {
  <div class="stage">
    <canvas role="img" aria-label="The parking lot" on.mount={await animate(element)}></canvas>
  </div>
}

fn animate(canvas: HTMLCanvasElement) {
  pen = canvas.get_context("2d") else return
  loop {
    _ = await Window.next_frame()
    fit(canvas, pen)
    scene.draw(pen, session.game)
  }
}

// Gives the canvas a pixel for each of the screen's, and makes the pen measure in squares.
fn fit(canvas: HTMLCanvasElement, pen: Pen) {
  @size = Point(F64(max(canvas.client_width, 1)), F64(max(canvas.client_height, 1)))
  ratio = window.device_pixel_ratio
  width = (@size.x * ratio).round().to_int_clamped(1, 16384)
  height = (@size.y * ratio).round().to_int_clamped(1, 16384)
  if canvas.width != width { canvas.width = width }
  if canvas.height != height { canvas.height = height }

  Camera { origin, scale } = @view_of_lot
  pen.set_transform(scale * ratio, 0, 0, scale * ratio, origin.x * ratio, origin.y * ratio)
}
