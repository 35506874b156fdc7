// The main canvas, and dragging on it.
import browser
import ./draw/brush
import ./draw/camera { Camera }
import ./draw/frame { Setup }
import ./draw/light
import ./draw/scene { Scene }
import ./game

pub view Stage() {
  // This is the pointer that's dragging, so that a second finger can't take over.
  var dragger: Int? = none

  fn drag(event: PointerEvent) {
    if @dragger != event.id { return }
    camera = Camera.framing(game.play.hole.layout, event.width, event.height)
    game.aim_at(camera.spot_under(event.x, event.y))
  }

  fn drop(event: PointerEvent) {
    if @dragger == event.id { @dragger = none }
  }

  <canvas
    id="pond"
    role="img"
    aria-label="The pond, with the tee and the green"
    on.mount={await paint(element)}
    on.pointerdown={
      if event.button == 0 and @dragger is none { @dragger = event.id }
      drag(event)
    }
    on.pointermove={drag(event)}
    on.pointerup={drop(event)}
    on.pointercancel={drop(event)}
  ></canvas>
}

// Paints each frame, and builds the scene again whenever the hole or the canvas's size changes.
fn paint(canvas: HTMLCanvasElement) {
  loop {
    (number, size) = (game.number, brush.size_of(canvas))
    layout = game.play.hole.layout
    brush.fit(canvas, size.0, size.1)
    view = Scene(Camera.framing(layout, size.0, size.1), layout, light.light_for(number))
    pen = brush.pen_of(canvas)
    while game.number == number and brush.size_of(canvas) == size {
      frame.draw(pen, view, game.play, setup())
      _ = await Window.next_frame()
    }
  }
}

fn setup() -> Setup? {
  Setup { forecast: try game.forecast, landing: game.landing, backswing: game.backswing else 0.0 }
}
