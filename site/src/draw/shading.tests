import ../course { hole }
import ../vector { Spot }
import ../water { Pond, Ripple }
import ./light { light_for }

const first_hole = hole(1).layout
const center = Spot { x: 10.0, y: -1.0 }

fn camera() -> Camera { Camera.framing(first_hole, 400.0, 200.0) }

// Shades the pond under an even gray sky.
fn picture(pond: Pond, time: Int) -> List<u8> {
  grid = Grid.covering(camera())
  var pixels = List.filled(grid.columns * grid.rows * 4, u8(0))
  sky = List.filled(pixels.size, u8(160))
  Shader(camera(), first_hole, light_for(1), sky).shade(pond.surface(time), edit pixels)
  pixels
}

fn spot_of(index: Int) -> Spot {
  grid = Grid.covering(camera())
  x = (F64(index % grid.columns) + 0.5) * 400.0 / F64(grid.columns)
  y = (F64(index / grid.columns) + 0.5) * 200.0 / F64(grid.rows)
  camera().spot_under(x, y)
}

test "all the water in view is shaded" {
  pixels = picture(Pond {}, 0)
  for index in 0..pixels.size / 4 {
    expect pixels[index * 4 + 3] == 255 or first_hole.ground(spot_of(index)) != :water
  }
}

test "each point is lit by the slope that a ball would meet there" {
  pond = Pond { ripples: [Ripple { splash: :pebble, center, born: 0 }] }
  (calm, stirred) = (picture(Pond {}, 1500), picture(pond, 1500))
  var backs = 0, faces = 0
  for index in 0..calm.size / 4 {
    spot = spot_of(index)
    change = Int(stirred[index * 4 + 1]) - Int(calm[index * 4 + 1])

    // After a second and a half, the wave has gone 2.78 m.
    if spot.distance_to(center) > 2.79 { expect change == 0 }

    slope = pond.surface(1500).at(spot).slope
    (away, across) = (slope.dot(camera().ahead), slope.dot(camera().right()))
    if away > 0.03 and across > 0.0 {
      expect change < -10
      faces += 1
    } else if away < -0.03 and across < 0.0 {
      expect change > 10
      backs += 1
    }
  }

  expect backs > 50 and faces > 50
}
