import ./launch { Launch }
import ./vector { Spot }
import ./water { Pond }

const pond = Layout { cup: Spot { x: 22.0 } }

fn outcome_of(launch: Launch, skips_needed: Int) -> Outcome {
  judge(Shot.played(pond, Pond {}, launch, 0), pond, skips_needed)
}

test "a ball in the cup counts only with enough skips" {
  // This one skips five times.
  launch = Launch { speed: 137 }
  expect outcome_of(launch, 5) == :made(3) and outcome_of(launch, 6) == :too_few_skips
}

test "stars go by how near the cup the ball stops" {
  expect outcome_of(Launch { speed: 140, aim: 15 }, 2) == :made(2)
  expect outcome_of(Launch { speed: 140, aim: 60 }, 2) == :made(1)
}

expect outcome_of(Launch { speed: 110 }, 0) == :sank
expect outcome_of(Launch { speed: 200, loft: 100 }, 0) == :missed_green
