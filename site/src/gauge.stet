// A live slice of the water where the ball would first land, for timing a wave.
import browser
import ./draw/brush
import ./draw/closeup { Slice }
import ./shot { Shot }
import ./state/setup
import ./words

pub view Gauge() {
  live first = setup.forecast?.contacts().first()

  contact = @first else return
  impact = contact.impact()
  figures = words.figures(impact)

  <aside class="gauge glass" aria-label="The first contact, if you swung now">
    <canvas
      role="img"
      aria-label="A slice of the water there"
      on.mount={await paint(element)}
    ></canvas>
    <dl>
      <div><dt>"Ramp"</dt><dd>{words.signed_degrees(impact.ramp)}</dd></div>
      <div class.bad={impact.verdict() == :too_steep}>
        <dt>"Angle"</dt>
        <dd>{figures.angle}</dd>
      </div>
      <div><dt>"Limit"</dt><dd>{figures.limit}</dd></div>
    </dl>
  </aside>
}

fn paint(canvas: HTMLCanvasElement) {
  loop {
    if setup.forecast is some(forecast) { draw_first_contact(canvas, forecast) }
    _ = await Window.next_frame()
  }
}

fn draw_first_contact(canvas: HTMLCanvasElement, forecast: Shot) {
  // The water is drawn as it will be when the ball gets there, and not as it is now.
  claim before Slice.draw_water(sliced, _, surface) {
    forecast.contacts().first() is some(first)
      and identical(sliced.contact, first)
      and identical(surface, forecast.wake.pond.surface(first.time))
  }

  claim if succeeds {
    Slice.draw_water.calls.size == min(forecast.contacts().size, 1)
  }

  contact = forecast.contacts().first() else return
  (pen, width, height) = brush.prepare(canvas)
  slice = Slice.for_gauge(forecast.layout, contact, width, height)
  slice.draw_water(pen, forecast.wake.pond.surface(contact.time))
  slice.draw_angles(pen)
}
