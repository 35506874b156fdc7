// The things that move: the golfer, the ball, its splashes and the pebble.
import browser
import ../contact { Contact }
import ../layout { ball_radius, tee_height }
import ../play { pebble_flight }
import ../shot { Shot }
import ../vector { Point, Spot, heading }
import ../water { Ripple, Time }
import ./brush { Pen }
import ./camera { Camera }
import ./light { Light }
import ./props

// The golfer stands on the far side of the ball. `club` is the club's angle in degrees, which is 0
// at the ball and negative in the backswing.
pub fn draw_golfer(pen: Pen, camera: Camera, light: Light, club: F64) {
  way = heading(club)
  sway = way.y * 0.06
  (hips, neck) = (Point { x: sway, y: 0.72, z: 0.78 }, Point { x: sway, y: 0.56, z: 1.28 })
  reach = Point { x: way.y, y: -0.38 * way.x, z: -0.92 * way.x }
  hands = neck + reach * 0.5
  head = neck + reach * 1.33
  for side in [-1.0, 1.0] {
    draw_limb(
      pen,
      camera,
      hips,
      Point { x: side * 0.2, y: 0.7, z: 0.04 },
      0.15,
      light.on(0x27405c).css(),
    )
  }

  draw_limb(pen, camera, hips, neck, 0.33, light.on(0xf2664f).css())
  draw_limb(
    pen,
    camera,
    neck + Point { y: -0.06, z: 0.27 },
    neck + Point { y: -0.06, z: 0.29 },
    0.25,
    light.on(0xe9b98f).css(),
  )
  draw_limb(
    pen,
    camera,
    neck + Point { x: -0.05, z: 0.39 },
    neck + Point { x: 0.1, y: -0.1, z: 0.37 },
    0.14,
    "#fbf7ea",
  )
  draw_limb(pen, camera, hands, head, 0.035, "#e4eaee")
  draw_limb(pen, camera, head, head + Point { y: -0.14 }, 0.08, "#aab4bc")
  for side in [-1.0, 1.0] {
    draw_limb(pen, camera, neck + Point { x: side * 0.16 }, hands, 0.085, light.on(0xe9b98f).css())
  }
}

fn draw_limb(pen: Pen, camera: Camera, from: Point, to: Point, width: F64, color: Str) {
  ends = [from, to].map(end => camera.project(end + Point { x: -0.15, z: tee_height }))
  brush.stroke(pen, ends, width * ends[0].scale, color)
}

// `floor` is the height of whatever the ball's shadow falls on.
pub fn draw_ball(pen: Pen, camera: Camera, place: Point, floor: F64) {
  shadow = camera.project(Point { ..place, z: floor })
  middle = camera.project(place + Point { z: ball_radius })
  radius = max(ball_radius * middle.scale, 3.0)
  brush.oval(pen, shadow.x, shadow.y, radius * 1.2, radius * 0.5, "rgb(4 24 30 / 0.4)")
  brush.dot(pen, middle.x, middle.y, radius, "#c5d3dc")
  brush.dot(pen, middle.x + radius * 0.15, middle.y - radius * 0.15, radius * 0.8, "white")
}

// The ball's track so far. It fades once the ball has stopped.
pub fn draw_track(pen: Pen, camera: Camera, shot: Shot, now: Time) {
  // Each contact is marked with its own number, and not before it has happened.
  claim before draw_count(_, _, marked, count, _) {
    1 <= count <= shot.contacts().size
      and identical(marked, shot.contacts()[count - 1])
      and marked.time <= now
  }

  flown = min(now, shot.end()) - shot.start
  pixels = List.filled_by(flown / 10 + 1, i => {
    middle = shot.place_at(shot.start + flown - i * 10) + Point { z: ball_radius }
    if props.is_behind_rock(camera, shot.layout, middle) {
      none
    } else {
      some(camera.project(middle))
    }
  })

  opacity = 1.0 - F64(max(now - shot.end(), 0)) / 4000.0
  if opacity <= 0.0 { return }

  pen.global_alpha = opacity
  brush.stroke_with_gaps(pen, pixels, 1.5, "rgb(255 255 255 / 0.45)")
  if now < shot.end() {
    for length in [4, 9, 15] {
      brush.stroke_with_gaps(
        pen,
        pixels[..min(length, pixels.size)],
        5.0 - F64(length) / 5.0,
        "rgb(255 255 255 / 0.35)",
      )
    }
  }

  for index, contact in shot.contacts() {
    if contact.time <= now { draw_count(pen, camera, contact, index + 1, now) }
  }

  pen.global_alpha = 1.0
}

fn draw_count(pen: Pen, camera: Camera, contact: Contact, count: Int, now: Time) {
  pixel = camera.project(contact.place)
  risen = min(F64(now - contact.time) / 160.0, 1.0).sqrt()
  (text, color) = if contact.is_held() { ("{count}", brush.gold) } else { ("✕", brush.coral) }
  brush.label(pen, text, pixel.x, pixel.y - 8.0 - 20.0 * risen, 8.0 + 9.0 * risen, color)
}

// A crown of drops, for the first moments of a ripple.
pub fn draw_spray(pen: Pen, camera: Camera, ripple: Ripple, now: Time) {
  age = ripple.age(now) / 1000.0
  if not (0.0 < age < 0.8) { return }

  force = if ripple.splash == :skip { 2.1 } else { 3.3 }
  for drop in 0..18 {
    vigor = 0.65 + 0.35 * (F64(drop) * 2.4 + ripple.center.x).sin()
    height = force * vigor * age - 4.9 * age * age
    if height < 0.0 { continue }
    spot = ripple.center + heading(F64(drop) * 20.0) * ((1.7 - vigor) * age + 0.06)
    pixel = camera.project(spot.at_height(height))
    brush.dot(pen, pixel.x, pixel.y, (0.045 - age * 0.035) * pixel.scale, "rgb(240 252 255 / 0.85)")
  }
}

// The pebble is lobbed low enough to pass under the branches.
pub fn draw_pebble(pen: Pen, camera: Camera, pebble: Ripple, now: Time) {
  along = 1.0 + pebble.age(now) / F64(pebble_flight)
  if along >= 1.0 { return }

  spot = Spot { y: 0.6 } * (1.0 - along) + pebble.center * along
  pixel = camera.project(spot.at_height((1.0 - along) * (1.3 + 2.4 * along)))
  brush.oval(
    pen,
    pixel.x,
    pixel.y,
    0.11 * pixel.scale,
    0.08 * pixel.scale,
    "#d8d2c4",
    turn: along * 9.0,
  )
}

// Confetti bursts from the cup, with more of it for more stars.
pub fn draw_confetti(pen: Pen, camera: Camera, cup: Spot, stars: Int, seconds: F64) {
  if seconds > 2.4 { return }
  spread = 1.0 - (-3.0 * seconds).exp()
  pen.global_alpha = min((2.4 - seconds) * 2.0, 1.0)
  for piece in 0..stars * 30 {
    seed = F64(piece)
    spot = cup + heading(seed * 137.5) * (2.4 * spread * (seed * 1.7).sin().abs())
    height = spread * (3.2 + 1.3 * (seed * 5.1).sin()) - 0.9 * seconds
    pixel = camera.project(spot.at_height(max(height, 0.0)))
    color = [brush.gold, brush.coral, brush.mint, "white"][piece % 4]
    brush.oval(
      pen,
      pixel.x,
      pixel.y,
      0.1 * pixel.scale,
      0.045 * pixel.scale,
      color,
      turn: seed + seconds * 7.0,
    )
  }

  pen.global_alpha = 1.0
}
