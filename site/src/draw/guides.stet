// The marks that help the player to aim.
import browser
import ../layout { Layout, ball_radius }
import ../shot { Shot }
import ../vector { Point, Spot }
import ./brush { Pen }
import ./camera { Camera }
import ./props

// The dotted line is white as far as the first contact, and gold for the bounce. It's red if the
// ball would be stopped on the way.
pub fn draw_forecast(pen: Pen, camera: Camera, forecast: Shot) {
  is_stopped = forecast.knock is not none or forecast.ending == :sank
  bounce = forecast.contacts().first()?.time
  for time in forecast.start + 40..forecast.end() by 20 {
    place = forecast.place_at(time)
    is_past_bounce = bounce is some(bounced) and time > bounced
    color = if is_stopped and (is_past_bounce or forecast.skips() == 0) {
      brush.coral
    } else if is_past_bounce {
      brush.gold
    } else {
      "white"
    }

    shadow = camera.project_flat(place.spot())
    pen.global_alpha = opacity_at(camera, forecast.layout, place.spot().at_height(0.0))
    brush.dot(pen, shadow.x, shadow.y, 1.2, "rgb(4 24 30 / 0.3)")

    middle = place + Point { z: ball_radius }
    pixel = camera.project(middle)
    pen.global_alpha = opacity_at(camera, forecast.layout, middle)
    brush.dot(pen, pixel.x, pixel.y, 3.0, "rgb(4 24 30 / 0.35)")
    brush.dot(pen, pixel.x, pixel.y, 2.0, color)
  }

  // A knock is marked in full, even on the far side of a rock.
  last = forecast.last_place() + Point { z: ball_radius }
  end = camera.project(last)
  pen.global_alpha = if forecast.knock is none {
    opacity_at(camera, forecast.layout, last)
  } else {
    1.0
  }

  if is_stopped { brush.label(pen, "✕", end.x, end.y, 16.0, brush.coral) }
  pen.global_alpha = 1.0
}

// The line is faint behind a rock, and not gone, since the bounce that matters may be there.
fn opacity_at(camera: Camera, layout: Layout, point: Point) -> F64 {
  if props.is_behind_rock(camera, layout, point) { 0.22 } else { 1.0 }
}

pub fn draw_landing(pen: Pen, camera: Camera, landing: Spot) {
  ring = brush.circle(camera, landing, 0.45)
  brush.stroke(pen, ring, 5.0, "rgb(4 24 30 / 0.35)")
  brush.stroke(pen, ring, 2.5, brush.gold)
}

pub fn draw_pebble_target(pen: Pen, camera: Camera, target: Spot) {
  pixel = camera.project_flat(target)
  pen.set_line_dash([4.0, 5.0])
  brush.stroke(pen, brush.circle(camera, target, 0.45), 2.0, "white")
  pen.set_line_dash(List<F64>())
  brush.oval(pen, pixel.x, pixel.y, 5.5, 4.0, "rgb(4 24 30 / 0.6)")
  brush.oval(pen, pixel.x, pixel.y - 0.5, 4.5, 3.0, "#e6e0d2")
  brush.label(pen, "pebble", pixel.x, pixel.y + 0.25 * pixel.scale + 10.0, 12.0, "white")
}
