// The trees round the pond, and the reeds at its edge. Each is grown from a fixed seed, so that it
// and its reflection match.
import browser
import random { Rng }
import ../layout { Layout }
import ../vector { Spot }
import ./brush { Pen, between }
import ./camera { Camera }
import ./landscape
import ./light { Light }

// Makes the pen draw in meters, with y going up from a place on the ground, until it's restored.
pub fn stand_at(pen: Pen, camera: Camera, spot: Spot) {
  foot = camera.project_flat(spot)
  pen.save()
  pen.translate(foot.x, foot.y)
  pen.scale(foot.scale, -foot.scale * camera.up)
}

// Three rows of trees close off the back of the picture. They're drawn from the farthest.
pub fn draw_woods(pen: Pen, camera: Camera, layout: Layout, light: Light) {
  var rng = random.new(layout.cup.x.to_int_clamped(0, 99))
  for row in 0..3 {
    depth = landscape.far_depth(camera, layout) - 0.3 - F64(row) * 1.6
    reach = depth * camera.width / camera.focal_length
    var across = -reach
    while across < reach {
      spot = camera.eye.spot() + camera.ahead * (depth - rng.float()) + camera.right() * across
      stand_at(pen, camera, spot)
      draw_tree(pen, edit rng, light, 0.46 - F64(row) * 0.15)
      pen.restore()
      across += between(edit rng, 0.9, 2.0 + F64(row * row) * 2.2)
    }
  }
}

fn draw_tree(pen: Pen, edit rng: Rng, light: Light, distance: F64) {
  height = between(edit rng, 1.1, 2.4)
  shades = [0x235c3c, 0x357a43, 0x5c9c4c].map(hex => light.on(hex, distance: distance).css())
  brush.oval(pen, -0.3, 0.0, height * 0.5, 0.16, light.on(0x173d2a).css(opacity: 0.2))
  pen.fill_style = light.on(0x3d3024, distance: distance).css()
  pen.fill_rect(-0.07, 0.0, 0.14, height / 2.0)
  for layer, shade in shades {
    // The lighter leaves are fewer, and on the sunny side.
    (shift, spread) = (F64(layer) * 0.07, 0.26 - F64(layer) * 0.04)
    for _ in 0..14 - layer * 3 {
      x = height * (shift + between(edit rng, -spread, spread))
      y = height * (0.56 + shift + between(edit rng, -spread, spread))
      brush.dot(pen, x, y, height * between(edit rng, 0.09, 0.2 - F64(layer) * 0.035), shade)
    }
  }
}

pub fn draw_reeds(pen: Pen, camera: Camera, layout: Layout, light: Light) {
  var rng = random.new(3)
  for degrees in [52.0, 58.0, 84.0, 138.0, 146.0, 214.0, 222.0, 228.0, 275.0, 281.0, 312.0, 318.0] {
    stand_at(pen, camera, layout.shore(degrees))
    for i in 0..13 { draw_reed(pen, edit rng, light, i % 5 == 0) }

    pen.restore()
  }
}

fn draw_reed(pen: Pen, edit rng: Rng, light: Light, has_head: Bool) {
  (foot, height) = (between(edit rng, -0.35, 0.35), between(edit rng, 0.4, 1.0))
  lean = foot + between(edit rng, -0.25, 0.25)
  pen.begin_path()
  pen.move_to(foot, -0.05)
  pen.quadratic_curve_to(foot, height * 0.6, lean, height)
  pen.line_width = 0.035
  pen.stroke_style = light.on(0x23552c).mix(light.on(0x9cc35e), rng.float()).css()
  pen.stroke()
  if has_head {
    brush.oval(pen, lean, height, 0.035, 0.1, light.on(0x6b4226).css())
  }
}
