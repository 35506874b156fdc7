import ../vector { velocity }
import ../water { Water }

type Bearing = Int where -179 <= it <= 179

test "the slice runs along the ball's path, whichever way that goes" (left: Bearing) {
  place = Point { x: 7.0, y: -2.0 }
  motion = velocity(10.0, F64(left), -30.0)
  contact = Contact { time: 0, place, motion, spin: 3000.0, water: Water {} }
  slice = Slice(Layout { cup: Spot { x: 22.0 } }, contact, 420.0, 100.0)

  // A meter is 100 pixels. A tenth of a second earlier, the ball was 87 cm back and 50 cm up.
  before = slice.project(place - motion * 0.1)
  expect before.x.is_near(210.0 - 86.6, 0.01) and before.y.is_near(76.0 - 50.0, 0.01)
}
