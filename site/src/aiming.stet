// Turns a place on the water into a launch, and back.
import ./ball { Ball }
import ./launch { Launch, highest_loft, widest_aim }
import ./vector { Spot }

// Where the ball would first come down on flat water, with nothing in its way.
pub fn landing(launch: Launch) -> Spot {
  var ball = Ball.struck(launch)
  while ball.place.z > 0.0 { ball.fly() }
  ball.place.spot()
}

// Changes the aim and the loft, to land as near the target as this speed allows.
pub fn aimed_at(launch: Launch, target: Spot) -> Launch {
  aim = (target.degrees() * -10.0).round().to_int_clamped(-widest_aim, widest_aim)
  lofts = List.filled_by(highest_loft, loft => Launch { ..launch, loft })
  Launch {
    ..launch,
    aim,
    loft: lofts.partition_point(it => landing(it).length() < target.length()),
  }
}

test "the ball lands where it's aimed" {
  target = Spot { x: 8.0, y: 1.0 }
  aimed = aimed_at(Launch {}, target)
  expect aimed.aim == -71 and landing(aimed).distance_to(target) < 0.06
}

test "a target that's out of reach gets the nearest launch" {
  expect aimed_at(Launch {}, Spot { x: 1.0, y: -1.0 }) == Launch { aim: 150, loft: 0 }
  expect aimed_at(Launch {}, Spot { x: 50.0, y: 50.0 }) == Launch { aim: -150, loft: 160 }
}
