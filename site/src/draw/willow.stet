// A willow on the left bank, and the bough that it hangs over the pond.
import browser
import random { Rng }
import ../obstacle { bough_height, bough_thickness, bough_tip }
import ../vector { Point, Spot }
import ./brush { Pen, between }
import ./camera { Camera }
import ./light { Light }
import ./plants

const bank = 6.6

fn leaf_colors(light: Light) -> List<Text> {
  [0x2f6b35, 0x4c8f3c, 0x76b04a, 0xa9d164].map(hex => light.on(hex).css())
}

pub fn draw_tree(pen: Pen, camera: Camera, light: Light, x: F64) {
  var rng = random.new(x.to_int_clamped(0, 99))
  plants.stand_at(pen, camera, Spot { x, y: bank })
  brush.oval(pen, -0.4, 0.0, 2.2, 0.4, light.on(0x123322).css(opacity: 0.22))
  draw_trunk(pen, light)
  for layer, color in leaf_colors(light) {
    for _ in 0..90 - layer * 16 { draw_frond(pen, edit rng, F64(layer), color) }
  }

  pen.restore()
}

fn draw_trunk(pen: Pen, light: Light) {
  pen.begin_path()
  pen.move_to(-0.5, -0.05)
  pen.bezier_curve_to(-0.15, 0.5, -0.25, 2.0, -0.15, 4.2)
  pen.line_to(0.15, 4.2)
  pen.bezier_curve_to(0.25, 2.0, 0.15, 0.5, 0.5, -0.05)
  pen.fill_style = light.on(0x4a3626).css()
  pen.fill()
}

// The crown is a fountain of fronds, which arch out from its middle and then hang.
fn draw_frond(pen: Pen, edit rng: Rng, layer: F64, color: Str) {
  outward = between(edit rng, -1.0 + layer * 0.2, 1.0)
  top = 3.3 + (1.0 - outward * outward).sqrt() * between(edit rng, 0.3 + layer * 0.3, 2.1)
  x = outward * 2.1
  drop = between(edit rng, 1.1, 2.3 - layer * 0.2)
  for leaf in 0..12 {
    along = F64(leaf) / 11.0
    bend = outward * 0.7 * (along.sqrt() - 0.6)
    sway = between(edit rng, -0.5, 0.5) + outward * (1.0 - along)
    brush.oval(pen, x + bend, top - drop * along * along.sqrt(), 0.05, 0.15, color, turn: sway)
  }
}

// The limb's place, from 0 at the trunk to 1 at its tip.
fn limb(x: F64, along: F64) -> Point {
  arch = 0.9 * (1.0 - (1.0 - min(along * 3.0, 1.0)).powi(2)) - 0.3 * along * along
  Point {
    x: x + 0.12 * (along * 11.0).sin(),
    y: bank + (bough_tip - bank) * along,
    z: bough_height - 0.7 + arch + 0.06 * (along * 17.0).sin(),
  }
}

// The leaves fill the space in which the ball is stopped, and their tips are at its lower edge.
pub fn draw_bough(pen: Pen, camera: Camera, light: Light, x: F64, clearance: F64) {
  var rng = random.new(x.to_int_clamped(0, 99))
  colors = leaf_colors(light)
  for step in 0..40 {
    ends = [step, step + 1].map(end => camera.project(limb(x, F64(end) / 40.0)))
    brush.stroke(pen, ends, (0.3 - F64(step) * 0.006) * ends[0].scale, light.on(0x4a3626).css())
  }

  for step in 4..=46 {
    top = limb(x, F64(step) / 46.0) + Point { x: between(edit rng, -0.4, 0.4) * bough_thickness }
    bottom = clearance + if step % 2 == 0 { 0.0 } else { between(edit rng, 0.1, 1.0) }
    draw_strand(pen, camera, edit rng, top, bottom, colors[1 + rng.below(3)])
  }

  for _ in 0..130 {
    along = between(edit rng, 0.1, 1.0)
    stray = Point { x: between(edit rng, -0.35, 0.35), z: between(edit rng, -0.4, 0.05) }
    draw_leaf(
      pen,
      camera,
      limb(x, along) + stray,
      between(edit rng, -1.2, 1.2),
      colors[rng.below(4)],
    )
  }
}

// The dappled shade below a bough shows where it crosses the pond.
pub fn draw_shade(pen: Pen, camera: Camera, x: F64) {
  var rng = random.new(7)
  for _ in 0..120 {
    spot = Spot { x: x + between(edit rng, -0.3, 0.3), y: between(edit rng, bough_tip, bank) }
    brush.fill(
      pen,
      brush.circle(camera, spot, between(edit rng, 0.08, 0.22)),
      "rgb(6 36 40 / 0.07)",
    )
  }
}

fn draw_strand(pen: Pen, camera: Camera, edit rng: Rng, top: Point, bottom: F64, color: Str) {
  brush.stroke(
    pen,
    [camera.project(top), camera.project(Point { ..top, z: bottom + 0.1 })],
    0.7,
    color,
  )
  var height = bottom + 0.1, side = 1.0
  while height < top.z {
    place = Point { ..top, x: top.x + side * 0.03, z: height }
    draw_leaf(pen, camera, place, -side * between(edit rng, 0.15, 0.55), color)
    height += between(edit rng, 0.1, 0.2)
    side = -side
  }
}

fn draw_leaf(pen: Pen, camera: Camera, place: Point, turn: F64, color: Str) {
  pixel = camera.project(place)
  brush.oval(
    pen,
    pixel.x,
    pixel.y,
    0.032 * pixel.scale,
    0.11 * pixel.scale,
    color,
    turn: turn * camera.up,
  )
}
