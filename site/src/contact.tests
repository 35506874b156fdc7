import ./vector { Spot }

fn impact(speed: F64, descent: F64, ramp: F64 = 0.0, spin: F64 = 3000.0) -> Impact {
  Impact { speed, descent, ramp, spin }
}

// At 3,000 turns a minute, the limit is 19 degrees.
expect impact(5.5, 19.0).verdict() == :held
expect impact(5.4, 10.0).verdict() == :too_slow
expect impact(20.0, 19.1).verdict() == :too_steep
expect impact(2.0, 80.0).verdict() == :too_slow
expect impact(F64.nan(), 5.0).verdict() != :held

test "the angle that counts is the one against the local water" {
  expect impact(15.0, 15.0, ramp: 5.0).verdict() == :too_steep
  expect impact(15.0, 22.0, ramp: -5.0).verdict() == :held
}

test "backspin saves a steep contact" {
  expect impact(15.0, 21.0, spin: 3000.0).verdict() == :too_steep
  expect impact(15.0, 21.0, spin: 4500.0).verdict() == :held
}

fn landing(slope: Spot, left: F64 = 0.0, speed: F64 = 16.0, time: Time = 0) -> Contact {
  motion = velocity(speed, left, -10.0)
  Contact { time, place: Point {}, motion, spin: 3000.0, water: Water { slope } }
}

// This is the tangent of 5 degrees.
const five_degrees = 0.0874886635

test "flat water takes an eighth of the speed, and keeps the direction" {
  exit = landing(Spot {}).exit_motion()
  expect exit.length().is_near(14.0, 1e-6) and exit.climb().is_near(8.7, 1e-6) and exit.y == 0.0
}

test "a wave's face kicks the ball higher" {
  expect landing(Spot { x: five_degrees }).exit_motion().climb().is_near(16.8, 1e-6)
}

test "water that's higher on the left kicks the ball to the right" {
  expect landing(Spot { y: five_degrees }).exit_motion().spot().degrees().is_near(-6.5, 1e-6)
}

test "ramp and bank are measured from the ball's own direction" {
  met = landing(Spot { y: five_degrees }, left: 90.0).impact()
  expect met.ramp.is_near(5.0, 1e-6) and met.bank.is_near(0.0, 1e-6)
}

type Tilt = Int where -20 <= it <= 20
type Bearing = Int where -179 <= it <= 179

test "the angle is the one between the path and the water, even for a rising ball" (
  climb: Tilt,
  left: Bearing,
  x: Tilt,
  y: Tilt,
) {
  motion = velocity(12.0, F64(left), F64(climb))
  slope = Spot { x: F64(x) / 100.0, y: F64(y) / 100.0 }
  met = Impact.between(motion, 3000.0, Water { slope })

  // This is a step along the water, just below the ball's own step.
  along = Point { ..motion, z: slope.x * motion.x + slope.y * motion.y }
  sine = (along.z - motion.z) * motion.x.hypot(motion.y) / (along.length() * 12.0)
  expect met.angle().is_near(sine.asin().to_degrees(), 1e-9) and met.speed.is_near(12.0, 1e-9)
}

test "each contact that holds adds one skip, and a sinking closes the tally" {
  var tally = Tally()
  tally.add(landing(Spot {}, time: 100))
  tally.add(landing(Spot {}, time: 500))
  expect tally.skips == 2 and tally.is_open(501) and not tally.is_open(500)
  tally.add(landing(Spot {}, speed: 3.0, time: 900))
  expect tally.skips == 2 and tally.contacts.size == 3 and not tally.is_open(901)
}
