// The sky, the hills and the ground, none of which move.
import browser
import random
import ../layout {
  Layout, collar_width, cup_radius, green_radius, ring_radius, tee_height, tee_radius,
}
import ../vector { Spot, heading }
import ./brush { Pen, between }
import ./camera { Camera, Pixel }
import ./light { Light }

// The ground is only drawn this far from the camera, and the hills stand there.
pub fn far_depth(camera: Camera, layout: Layout) -> F64 { camera.depth(layout.cup) + 10.0 }

fn skyline(camera: Camera, layout: Layout) -> Pixel {
  camera.project_flat(camera.eye.spot() + camera.ahead * far_depth(camera, layout))
}

// With a mirrored camera, this draws the sky's reflection.
pub fn draw_sky(pen: Pen, camera: Camera, layout: Layout, light: Light) {
  base = skyline(camera, layout)
  reach = if camera.up > 0.0 { base.y } else { (camera.height - base.y) * 0.6 }
  sky = pen.create_linear_gradient(0, base.y, 0, base.y - camera.up * reach)
  sky.add_color_stop(0.15, light.glow.css())
  sky.add_color_stop(1, light.zenith.css())
  pen.fill_style = sky
  pen.fill_rect(0, 0, camera.width, camera.height)

  pen.save()
  pen.translate(0, base.y)
  pen.scale(base.scale, base.scale * camera.up)
  meters = camera.width / base.scale
  draw_sun(pen, meters * 0.8, light)
  draw_clouds(pen, meters, reach / base.scale, light)
  draw_hill(pen, meters, 2.5, light.on(0x4f8a80, distance: 0.72).css())
  draw_hill(pen, meters, 1.5, light.on(0x3f7f5c, distance: 0.55).css())
  pen.restore()
}

fn draw_sun(pen: Pen, x: F64, light: Light) {
  halo = pen.create_radial_gradient(x, -4.2, 0, x, -4.2, 11.0)
  halo.add_color_stop(0, light.sun.css())
  halo.add_color_stop(0.07, light.sun.css())
  halo.add_color_stop(0.09, light.sun.css(opacity: 0.5))
  halo.add_color_stop(1, light.glow.css(opacity: 0.0))
  pen.fill_style = halo
  pen.fill_rect(x - 11.0, -15.2, 22.0, 22.0)
}

fn draw_clouds(pen: Pen, width: F64, height: F64, light: Light) {
  var rng = random.new(11)
  for _ in 0..9 {
    (x, y) = (between(edit rng, 0.0, width), between(edit rng, 0.45, 0.95) * -height)
    for _ in 0..5 {
      (dx, dy) = (between(edit rng, -2.0, 2.0), between(edit rng, -0.25, 0.25))
      brush.oval(
        pen,
        x + dx,
        y + dy,
        between(edit rng, 1.0, 2.6),
        0.22,
        light.sun.css(opacity: 0.14),
      )
    }
  }
}

fn draw_hill(pen: Pen, width: F64, height: F64, color: Str) {
  pen.begin_path()
  pen.move_to(0, 0.1)
  for step in 0..=80 {
    x = width * F64(step) / 80.0
    swell = 0.3 * (x * 0.19 + height * 3.0).sin() + 0.12 * (x * 0.47 + height).sin()
    pen.line_to(x, -height * (1.0 + swell))
  }

  pen.line_to(width, 0.1)
  pen.fill_style = color
  pen.fill()
}

// This leaves a hole for the pond, through which the water shows.
pub fn draw_ground(pen: Pen, camera: Camera, layout: Layout, light: Light) {
  top = skyline(camera, layout).y
  grass = pen.create_linear_gradient(0, top, 0, camera.height)
  grass.add_color_stop(0, light.on(0x6aa653, distance: 0.4).css())
  grass.add_color_stop(0.3, light.on(0x569645, distance: 0.08).css())
  grass.add_color_stop(1, light.on(0x2c6638).css())
  pen.fill_style = grass
  pen.fill_rect(0, top, camera.width, camera.height)
  draw_tufts(pen, camera, top, light)

  shore = List.filled_by(181, i => camera.project_flat(layout.shore(F64(i) * 2.0)))
  lip = List.filled_by(181, i => camera.project(layout.shore(F64(i) * 2.0).at_height(0.14)))
  brush.stroke(pen, lip, 0.16 * lip[0].scale, light.on(0x7db356).css())
  brush.fill(pen, lip, light.on(0x4a4430).css())
  pen.global_composite_operation = :destination_out
  brush.fill(pen, shore, "black")
  pen.global_composite_operation = :source_over

  draw_green(pen, camera, layout.cup, light)
  draw_tee(pen, camera, light)
}

fn draw_tufts(pen: Pen, camera: Camera, top: F64, light: Light) {
  var rng = random.new(5)
  shades = [light.on(0x1f5630).css(opacity: 0.25), light.on(0xa5d070).css(opacity: 0.22)]
  for i in 0..2600 {
    (x, y) = (between(edit rng, 0.0, camera.width), between(edit rng, top + 4.0, camera.height))
    scale = camera.project_flat(camera.spot_under(x, y)).scale
    tip = Pixel { x: x + between(edit rng, -0.06, 0.06) * scale, y: y - 0.13 * scale, scale }
    brush.stroke(pen, [Pixel { x, y, scale }, tip], 0.03 * scale, shades[i % 2])
  }
}

fn draw_green(pen: Pen, camera: Camera, cup: Spot, light: Light) {
  outer = green_radius + collar_width
  brush.fill(pen, brush.circle(camera, cup, outer, height: -0.1), light.on(0x4a4430).css())
  brush.fill(pen, brush.circle(camera, cup, outer), light.on(0x5ea64b).css())
  brush.fill(pen, brush.circle(camera, cup, green_radius), light.on(0x94d96c).css())

  // The mower's stripes.
  pen.save()
  pen.clip()
  for stripe in -3..=3 {
    x = F64(stripe) * 1.0
    corners = [
      Spot { x, y: -3.0 },
      Spot { x, y: 3.0 },
      Spot { x: x + 0.5, y: 3.0 },
      Spot { x: x + 0.5, y: -3.0 },
    ]
    brush.fill(
      pen,
      corners.map(corner => camera.project_flat(cup + corner)),
      "rgb(20 80 30 / 0.08)",
    )
  }

  pen.restore()
  brush.stroke(pen, brush.circle(camera, cup, ring_radius), 1.5, "rgb(255 255 255 / 0.6)")
  brush.fill(pen, brush.circle(camera, cup, cup_radius + 0.04), "#f4f7ec")
  brush.fill(pen, brush.circle(camera, cup, cup_radius), "#14241a")
}

// The tee is a drum of turf inside a stone wall.
fn draw_tee(pen: Pen, camera: Camera, light: Light) {
  for layer in 0..=10 {
    share = F64(layer) / 10.0
    wall = light.on(0x4b4a40).mix(light.on(0xa39c84), share)
    brush.fill(
      pen,
      brush.circle(camera, Spot {}, tee_radius, height: tee_height * share),
      wall.css(),
    )
  }

  brush.fill(
    pen,
    brush.circle(camera, Spot {}, tee_radius - 0.1, height: tee_height),
    light.on(0x84c962).css(),
  )
  for degrees in [-70.0, 70.0] {
    marker = camera.project((heading(degrees) * 0.85).at_height(tee_height + 0.06))
    brush.dot(pen, marker.x, marker.y, 0.07 * marker.scale, light.on(0xe8503f).css())
  }
}
