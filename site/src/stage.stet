// The canvas, and the tug buttons beside it.
import browser
import icons { Icon }
import ./advice
import ./picture/camera { Camera, Point, rounded }
import ./picture/finale
import ./picture/scene
import ./picture/surface
import ./picture/traffic
import ./piloting
import ./rules/grid { Direction, Square }

// The canvas's size, in CSS pixels.
var size = Point(800.0, 600.0)

live view_of_lot = Camera.with_ship(
  piloting.game.now.lot.ground, @size, piloting.game.ship, piloting.animation.focus,
)

// The pointer that's dragging the ship, and the point of the ship that it holds. A drag goes by the
// camera that it began with, or the ship and the view would chase each other.
type Grip { pointer: Int, offset: Point, camera: Camera }

var grip: Grip? = none

// The tug whose button the player has pointed at, or tabbed to.
var aim: Direction? = none

live survey = scene.Survey(piloting.game)

live trips = if piloting.game.has_landed {
  some(traffic.plan_trips(piloting.game.now.lot, piloting.game.hull()))
} else {
  none
}

// A landing takes the buttons away, so they never hear the pointer leave.
task forget_aim {
  restart on piloting.game.has_landed

  @aim = none
}

pub view Stage() {
  <div class="stage">
    <canvas
      role="img"
      aria-label="The parking lot"
      class.dragging={@grip is not none}
      on.mount={await animate(element)}
      on.pointerdown={grab(event)}
      on.pointermove={drag(event)}
      on.pointerup={let_go(event)}
      on.pointercancel={let_go(event)}
    ></canvas>
    if not piloting.game.has_landed {
      <div class="tugs">
        for direction in [Direction.left, :up, :down, :right] { <TugButton direction={direction}/> }
      </div>
    }
  </div>
}

view TugButton(direction: Direction) {
  <button
    class="tug"
    class.hinted={advice.hinted_tug == direction}
    aria-label="Tug {direction.name}"
    on.pointerenter={@aim = direction}
    on.pointerleave={@aim = none}
    on.focus={@aim = direction}
    on.blur={@aim = none}
    on.click={
      @aim = none
      piloting.pull(direction)
    }
  >
    match direction {
      :up => <Icon name={icons.chevrons_up}/>
      :down => <Icon name={icons.chevrons_down}/>
      :left => <Icon name={icons.chevrons_left}/>
      :right => <Icon name={icons.chevrons_right}/>
    }
  </button>
}

// A press on the ship holds it by that point. A press anywhere else calls it over.
fn grab(event: PointerEvent) {
  if event.button != 0 { return }
  at = @view_of_lot.from_pixels(event.x, event.y)
  spot = piloting.game.now.spot
  (width, height) = (F64(piloting.game.ship.width), F64(piloting.game.ship.height))
  (x, y) = (at.x - F64(spot.x), at.y - F64(spot.y))
  is_on_ship = 0.0 <= x <= width and 0.0 <= y <= height
  offset = if is_on_ship { Point(x, y) } else { Point(width / 2.0, height / 2.0) }
  @grip = Grip { pointer: event.id, offset, camera: @view_of_lot }
  drag(event)
}

fn drag(event: PointerEvent) {
  held = @grip else return
  if held.pointer != event.id { return }
  at = held.camera.from_pixels(event.x, event.y)
  piloting.fly_to(Square(rounded(at.x - held.offset.x), rounded(at.y - held.offset.y)))
}

fn let_go(event: PointerEvent) {
  if @grip?.pointer == event.id { @grip = none }
}

fn animate(canvas: HTMLCanvasElement) {
  pen = canvas.get_context("2d") else return
  var last_frame = await Window.next_frame()
  loop {
    now = await Window.next_frame()
    piloting.animate((now - last_frame) / 1000.0)
    last_frame = now
    @size = surface.size_of(canvas)
    surface.fit(canvas, pen, @view_of_lot)
    if @trips is some(trips) {
      finale.draw(pen, piloting.game, trips, piloting.animation)
    } else {
      scene.draw(pen, piloting.game, @survey, piloting.animation, @aim)
    }
  }
}
