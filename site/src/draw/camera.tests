import ../course { HoleNumber, hole }

type Side = Int where 280 <= it <= 2600

test "the tee and the flag are in view on any screen" (
  number: HoleNumber,
  width: Side,
  height: Side,
) {
  layout = hole(number).layout
  camera = Camera.framing(layout, F64(width), F64(height))
  for point in [Point {}, layout.cup.at_height(0.0), layout.cup.at_height(2.0)] {
    pixel = camera.project(point)
    expect 0.0 < pixel.x < F64(width) and 0.0 < pixel.y < F64(height)
  }
}

test "the pointer finds the place that's drawn under it" (width: Side, height: Side) {
  camera = Camera.framing(hole(1).layout, F64(width), F64(height))
  spot = Spot { x: 7.0, y: -2.0 }
  pixel = camera.project_flat(spot)
  expect camera.spot_under(pixel.x, pixel.y).distance_to(spot) < 1e-9
}

test "the green is right of the tee, and the player's left is left" {
  camera = Camera.framing(hole(1).layout, 1280.0, 600.0)
  tee = camera.project_flat(Spot {})
  expect camera.project_flat(Spot { x: 20.0 }).x > tee.x
  expect camera.project_flat(Spot { y: 2.0 }).x < tee.x
}
