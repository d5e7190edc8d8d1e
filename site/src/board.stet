// The workshop's canvas, with a button over each square of the draft.
import browser
import ./drafting
import ./picture/camera { Camera, Point }
import ./picture/scene
import ./rules/grid { Square }
import ./stage
import ./wording

// The canvas's size, in CSS pixels.
var size = Point(300.0, 300.0)
live lot = drafting.current.layout.lot
live view_of_lot = Camera(@lot.ground, @size)

pub view Board() {
  <div class="board">
    <canvas aria-hidden="true" on.mount={await paint(element)}></canvas>
    <div
      class="squares"
      role="group"
      aria-label="The draft"
      style.left="{@view_of_lot.origin.x}px"
      style.top="{@view_of_lot.origin.y}px"
      style.width="{@view_of_lot.scale * F64(@lot.ground.width)}px"
      style.height="{@view_of_lot.scale * F64(@lot.ground.height)}px"
    >
      for y in 0..@lot.ground.height {
        <div>
          for x in 0..@lot.ground.width { <SquareButton square={Square(x, y)}/> }
        </div>
      }
    </div>
  </div>
}

view SquareButton(square: Square) {
  <button
    aria-label={wording.describe_square(@lot, square)}
    on.click={drafting.use_tool(square)}
  ></button>
}

fn paint(canvas: HTMLCanvasElement) {
  pen = canvas.get_context("2d") else return
  loop {
    @size = stage.size_of(canvas)
    stage.fit(canvas, pen, @view_of_lot)
    scene.draw_draft(pen, @lot, drafting.held)
    _ = await Window.next_frame()
  }
}
