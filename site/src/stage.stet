// The main canvas.
import browser
import ./draw/brush
import ./draw/camera { Camera }
import ./draw/frame
import ./draw/light
import ./draw/scene { Scene }
import ./game

pub view Stage() {
  <canvas
    id="pond"
    role="img"
    aria-label="The pond, with the tee and the green"
    on.mount={await paint(element)}
  ></canvas>
}

// Paints each frame, and builds the scene again whenever the hole or the canvas's size changes.
fn paint(canvas: HTMLCanvasElement) {
  loop {
    (number, size) = (game.number, size_of(canvas))
    layout = game.play.hole.layout
    _ = brush.fit(canvas, size.0, size.1)
    view = Scene(Camera.framing(layout, size.0, size.1), layout, light.light_for(number))
    pen = brush.pen_of(canvas)
    while game.number == number and size_of(canvas) == size {
      frame.draw(pen, view, game.play)
      _ = await Window.next_frame()
    }
  }
}

fn size_of(canvas: HTMLCanvasElement) -> (F64, F64) {
  (F64(max(canvas.client_width, 1)), F64(max(canvas.client_height, 1)))
}
