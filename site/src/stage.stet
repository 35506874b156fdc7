// The main canvas, and dragging on it.
import browser
import ./draw/brush
import ./draw/camera { Camera }
import ./draw/frame { Setup }
import ./draw/light
import ./draw/scene { Scene }
import ./state/game
import ./state/panels
import ./state/setup
import ./vector { Spot }

// A press this many pixels from the pebble's target can take hold of it.
const grab_radius = 28.0

// A drag belongs to one pointer, so that a second finger can't take it over.
data Drag { pointer: Int, moves_pebble: Bool }

fn camera_for(event: PointerEvent) -> Camera {
  Camera.framing(game.play.hole.layout, event.width, event.height)
}

// Within the target's reach, a press takes the nearer marker. A tie goes to the target, since the
// ring can be moved from anywhere else.
fn takes_target(from_target: F64, from_ring: F64) -> Bool {
  from_target <= grab_radius and from_target <= from_ring
}

fn pixels_from(event: PointerEvent, marker: Spot) -> F64 {
  middle = camera_for(event).project_flat(marker)
  (middle.x - event.x).hypot(middle.y - event.y)
}

fn is_on_pebble(event: PointerEvent) -> Bool {
  game.play.hole.has_pebbles
    and takes_target(pixels_from(event, setup.pebble_target), pixels_from(event, setup.landing))
}

pub view Stage() {
  var drag: Drag? = none
  var is_over_pebble = false

  fn press(event: PointerEvent) {
    if event.button != 0 or @drag is not none { return }
    @drag = Drag { pointer: event.id, moves_pebble: is_on_pebble(event) }
    if not is_on_pebble(event) { follow(event) }
  }

  fn follow(event: PointerEvent) {
    @is_over_pebble = is_on_pebble(event)
    held = @drag else return
    if held.pointer != event.id { return }
    spot = camera_for(event).spot_under(event.x, event.y)
    if held.moves_pebble { setup.move_pebble_target(spot) } else { setup.aim_at(spot) }
  }

  fn release(event: PointerEvent) {
    if @drag?.pointer == event.id { @drag = none }
  }

  <canvas
    id="pond"
    class.grab={@is_over_pebble}
    role="img"
    aria-label="The pond, with the tee and the green"
    on.mount={await paint(element)}
    on.pointerdown={press(event)}
    on.pointermove={follow(event)}
    on.pointerup={release(event)}
    on.pointercancel={release(event)}
    on.lostpointercapture={release(event)}
  ></canvas>
}

// Paints each frame, and builds the scene again whenever the hole or the canvas's size changes.
fn paint(canvas: HTMLCanvasElement) {
  loop {
    (number, size) = (game.number, brush.size_of(canvas))
    layout = game.play.hole.layout
    brush.fit(canvas, size.0, size.1)
    view = Scene(Camera.framing(layout, size.0, size.1), layout, light.light_for(number))
    pen = brush.pen_of(canvas)

    // Nothing moves behind a panel, so one picture will do there.
    var is_painted = false
    while game.number == number and brush.size_of(canvas) == size {
      if panels.shown is none or not is_painted {
        frame.draw(pen, view, game.play, current_setup())
      }

      is_painted = true
      _ = await Window.next_frame()
    }
  }
}

fn current_setup() -> Setup? {
  Setup {
    forecast: try setup.forecast,
    landing: setup.landing,
    pebble_target: setup.pebble_target,
    backswing: setup.backswing else 0.0,
  }
}
