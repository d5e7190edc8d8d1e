// The workshop's canvas, with a button over each square of the draft, and its test landing's count.
import browser
import ./drafting
import ./picture/camera { Camera, Point }
import ./picture/scene
import ./picture/surface
import ./rules/grid { Direction, Square }
import ./rules/landing
import ./wording

// The canvas's size, in CSS pixels.
var size = Point(300.0, 300.0)
live lot = drafting.current.layout.lot
live view_of_lot = Camera(@lot.ground, @size)

// The square that last had the focus. The cursor is as near to it as the draft's size allows.
var visited = Square(0, 0)
live cursor = inside(@visited)

fn inside(square: Square) -> Square {
  Square(square.x.clamp(0, @lot.ground.width - 1), square.y.clamp(0, @lot.ground.height - 1))
}

fn id_of(square: Square) -> HtmlName { "square-{square.x}-{square.y}" }

pub fn focus() { Window.focus(id_of(@cursor)) }

pub fn step(direction: Direction) {
  @visited = inside(@cursor.step(direction))
  focus()
}

// The pointer that's down and the square that it pressed, and whether it was let go on another.
var press: (Int, Square)? = none
var was_dragged = false

fn square_under(event: PointerEvent) -> Square? {
  at = @view_of_lot.from_pixels(event.x, event.y)
  Square(try at.x.floor().to_int(), try at.y.floor().to_int())
}

fn grab(event: PointerEvent) {
  @was_dragged = false
  @press = if event.button == 0 {
    square_under(event).map(square => (event.id, square))
  } else {
    none
  }
}

fn let_go(event: PointerEvent) {
  (pointer, from) = @press.take() else return
  to = square_under(event) else return
  if pointer != event.id or to == from or landing.is_empty(@lot, from) { return }
  @was_dragged = true
  drafting.apply(:move(from, to))
}

pub view Board() {
  task begin_on_the_draft {
    await next_draw()
    focus()
  }

  <div
    class="board"
    on.pointerdown={grab(event)}
    on.pointerup={let_go(event)}
    on.pointerleave={@press = none}
  >
    <canvas aria-hidden="true" on.mount={await paint(element)}></canvas>
    <div
      class="squares"
      role="group"
      aria-label="The draft"
      style.left="{@view_of_lot.origin.x}px"
      style.top="{@view_of_lot.origin.y}px"
      style.width="{@view_of_lot.scale * F64(@lot.ground.width)}px"
      style.height="{@view_of_lot.scale * F64(@lot.ground.height)}px"
    >
      for y in 0..@lot.ground.height {
        <div>
          for x in 0..@lot.ground.width { <SquareButton square={Square(x, y)}/> }
        </div>
      }
    </div>
    <p class="test-landing" class.kept={drafting.current.landing is not none} aria-live="polite">
      {wording.test_landing(drafting.current.tugs())}
    </p>
  </div>
}

view SquareButton(square: Square) {
  <button
    aria-label={wording.describe_square(@lot, square)}
    id={id_of(square)}
    tabindex={if square == @cursor { 0 } else { -1 }}
    on.focus={@visited = square}
    // A browser takes a very short drag for a tap as well.
    on.click={if event.click_count == 0 or not @was_dragged { drafting.use_tool(square) }}
  ></button>
}

fn paint(canvas: HTMLCanvasElement) {
  pen = canvas.get_context("2d") else return
  loop {
    @size = surface.size_of(canvas)
    surface.fit(canvas, pen, @view_of_lot)
    scene.draw_draft(pen, @lot, drafting.held)
    _ = await Window.next_frame()
  }
}
