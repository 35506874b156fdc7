// The things that a ball can pass behind: logs, rocks and the flag.
import browser
import math { tau }
import ../layout { Layout, flag_height }
import ../obstacle { Obstacle, log_radius, log_top }
import ../vector { Point, Spot }
import ./brush { Pen }
import ./camera { Camera, Pixel }
import ./light { Light }
import ./plants

pub fn draw_obstacle(pen: Pen, camera: Camera, light: Light, obstacle: Obstacle) {
  match obstacle {
    :bough(..) => return
    :log(x, right, left) => draw_log(pen, camera, light, x, right, left)
    :rock(center, radius, height) => draw_rock(pen, camera, light, center, radius, height)
  }
}

// Whether the obstacle has to be drawn over a ball at this place.
pub fn is_in_front(camera: Camera, obstacle: Obstacle, ball: Point) -> Bool {
  match obstacle {
    :bough(..) => true
    :log(x, _, _) => x < ball.x
    :rock(center, _, _) => camera.depth(center) < camera.depth(ball.spot())
  }
}

// Whether a rock stands between this point and the eye.
pub fn is_behind_rock(camera: Camera, layout: Layout, point: Point) -> Bool {
  layout.obstacles.any(obstacle => {
    :rock(center, radius, height) = obstacle else return false

    // Heights are stretched here, so that the dome is half of a sphere.
    from = (point.spot() - center).at_height(point.z * radius / height)
    way = (camera.eye.spot() - center).at_height(camera.eye.z * radius / height) - from
    nearest = -(from.spot().dot(way.spot()) + from.z * way.z) / way.length().powi(2)
    (from + way * max(nearest, 0.0)).length() < radius
  })
}

// A log is a bundle of planks round its axis, which are drawn from the back.
fn draw_log(pen: Pen, camera: Camera, light: Light, x: F64, right: F64, left: F64) {
  rim = List.filled_by(13, i => {
    turn = (F64(i) * 23.0 - 48.0).to_radians()
    Point { x: x + log_radius * turn.cos(), z: log_top - log_radius + log_radius * turn.sin() }
  })

  near = rim.map(point => camera.project(Point { ..point, y: right }))
  far = rim.map(point => camera.project(Point { ..point, y: left }))
  for i in 0..12 {
    lit = (1.0 - F64((i - 5).abs()) / 6.5).max_ignoring_nan(0.0) - F64(i % 2) * 0.14
    bark = light.on(0x33231a).mix(light.on(0xa87a4e), lit).css()
    brush.fill(pen, [near[i], near[i + 1], far[i + 1], far[i]], bark)
    brush.stroke(pen, [near[i], far[i]], 0.8, bark)
  }

  brush.fill(pen, near, light.on(0xe2bb86).css())
  heart = camera.project(Point { x, y: right, z: log_top - log_radius })
  brush.dot(pen, heart.x, heart.y, 0.1 * heart.scale, light.on(0xb98a56).css())
}

// A rock is a dome, cut into facets that are lighter toward the sun.
fn draw_rock(pen: Pen, camera: Camera, light: Light, center: Spot, radius: F64, height: F64) {
  var facets = List<(F64, List<Pixel>, F64)>()
  for tier in 0..3 {
    for side in 0..9 {
      corners = [(tier, side), (tier, side + 1), (tier + 1, side + 1), (tier + 1, side)].map(
        ((up, round)) => dome_corner(up, round % 9, center.x)
      )
      middle = (corners[0] + corners[1] + corners[2] + corners[3]) / 4.0
      pixels = corners.map(corner => {
        camera.project((center + corner.spot() * radius).at_height(corner.z * height))
      })

      lit = 0.3 + 0.45 * middle.z + 0.3 * middle.spot().dot(camera.right())
      facets.push((middle.spot().dot(camera.ahead), pixels, lit))
    }
  }

  facets.sort_with((a, b) => a.0 > b.0)
  for (_, pixels, lit) in facets {
    stone = light.on(0x363f47).mix(light.on(0xc9c7ba), lit).css()
    brush.fill(pen, pixels, stone)
    brush.stroke(pen, pixels, 0.8, stone)
  }
}

// A corner of a rough dome whose radius and height are 1.
fn dome_corner(tier: Int, side: Int, seed: F64) -> Point {
  if tier == 3 { return Point { z: 1.0 } }
  rough = (F64(tier * 7 + side * 13) + seed).sin()
  turn = F64(side) * 40.0 + rough * 11.0 + F64(tier) * 9.0
  vector.velocity(1.0 + 0.04 * rough, turn, F64(tier) * (30.0 + rough * 4.0))
}

pub fn draw_flag(pen: Pen, camera: Camera, cup: Spot, seconds: F64) {
  plants.stand_at(pen, camera, cup)
  pen.fill_style = "#fdfbf0"
  pen.fill_rect(-0.03, 0.0, 0.06, flag_height)
  edge = List.filled_by(9, i => {
    along = F64(i) / 8.0
    Spot { x: along * 0.85, y: 0.07 * along * (along * tau - seconds * 5.0).sin() }
  })

  pen.begin_path()
  for point in edge { pen.line_to(point.x, flag_height + point.y - point.x * 0.3) }
  for point in reverse edge {
    pen.line_to(point.x, flag_height - 0.55 + point.y + point.x * 0.3)
  }

  pen.fill_style = "#f2503c"
  pen.fill()
  pen.restore()
}
