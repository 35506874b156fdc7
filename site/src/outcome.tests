import ./launch { Launch }
import ./layout { Layout }
import ./vector { Spot }
import ./water { Pond }

const pond = Layout { cup: Spot { x: 22.0 } }

fn outcome_of(launch: Launch, skips_needed: Int) -> Outcome {
  judge(Shot.played(pond, Pond {}, launch, 0), skips_needed)
}

test "a ball in the cup counts only with enough skips" {
  // This one skips five times.
  launch = Launch { speed: 137 }
  expect outcome_of(launch, 5) == :made(3) and outcome_of(launch, 6) == :too_few_skips
}

test "stars go by how near the cup the ball stops" {
  expect outcome_of(Launch { speed: 140, aim: 15 }, 2) == :made(2)
  expect outcome_of(Launch { speed: 140, aim: 60 }, 2) == :made(1)
}

test "the stars change at the ring's edge, and end at the green's" {
  // These stop 1.04, 1.11, 2.59 and 2.91 m from the cup.
  outcomes = [28, 32, 68, 76].map(aim => outcome_of(Launch { speed: 140, aim }, 2))
  expect outcomes == [:made(2), :made(1), :made(1), :missed_green]
}

test "a fast ball runs over the cup" {
  shot = Shot.played(pond, Pond {}, Launch { speed: 140 }, 0)
  expect shot.path.any(place => place.z == 0.0 and place.spot().distance_to(pond.cup) < 0.2)
  expect judge(shot, 2) == :made(2) and outcome_of(Launch { speed: 139 }, 2) == :made(3)
}

expect outcome_of(Launch { speed: 110 }, 0) == :sank
expect outcome_of(Launch { speed: 200, loft: 100 }, 0) == :missed_green
