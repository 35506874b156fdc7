import random { Rng }
import ./layout { ball_radius }
import ./obstacle { Obstacle, bough_height, bough_thickness, bough_tip, log_radius, log_top }
import ./outcome
import ./play { Play }
import ./shot { Shot }
import ./swings { advised, opener_on, shot_on }
import ./vector { Point }

// The longest time for which a swing would finish the hole, in the next five seconds.
fn longest_window(take play: Play) -> Int {
  var longest = 0, run = 0
  for _ in 0..125 {
    play.advance(40)
    run = if play.would_make(play.hole.tip.launch) { run + 40 } else { 0 }
    longest = max(longest, run)
  }

  longest
}

test "the caddie's tip gives a fair chance on every hole, whenever it's followed" {
  set_time_limit(120s)
  number = each(1..=hole_count)
  var play = advised(number, each(0, 1300, 61_700))
  if opener_on(number) == :ball { play.advance(1500) }
  expect longest_window(play) >= 200
}

test "every tip's pebble lands in open water" {
  expect holes.all(hole => hole.layout.is_open_water(hole.tip.pebble))
}

test "no ball that's aimed at the green gets there without skipping" {
  set_time_limit(120s)
  tried = hole(each(1..=hole_count))
  for aim in -120..=120 by 40 {
    for loft in 60..=160 by 10 {
      for speed in 160..=200 by 10 {
        shot = Shot.played(tried.layout, tried.pond(), Launch { aim, loft, speed, spin: 5000 }, 0)
        expect shot.skips() > 0 or outcome.judge(shot, 0) is not :made(_)
      }
    }
  }
}

test "from the third hole on, flat water isn't enough" (number: HoleNumber, launch: Launch) {
  set_time_limit(120s)
  expect number < 3 or not Play(Hole { ..hole(number), springs: [] }).would_make(launch)
}

test "no straight ball that passes the Dogleg's rock stays on the green" {
  // Each of these finished the hole when the rock was narrower.
  (launch, time) = each(
    (Launch { aim: 70, loft: 78, speed: 145, spin: 3900 }, 0),
    (Launch { aim: -72, loft: 100, speed: 139, spin: 2600 }, 132_282),
    (Launch { aim: -72, loft: 81, speed: 142, spin: 2600 }, 210_143),
  )
  expect not Play(hole(5)).would_make(launch, delay: time)
}

// How many meters a ball at this place is inside an obstacle. It's negative if the ball is clear.
fn depth_in(obstacle: Obstacle, ball: Point) -> F64 {
  middle = ball.z + ball_radius
  match obstacle {
    :bough(x, clearance) => min(
      min(bough_thickness / 2.0 + ball_radius - (ball.x - x).abs(), ball.y - bough_tip),
      min(middle + ball_radius - clearance, bough_height - ball.z),
    )
    :log(x, right, left) => min(
      min(ball.y - right, left - ball.y),
      log_radius + ball_radius - (ball.x - x).hypot(middle - log_top + log_radius),
    )
    :rock(center, radius, height) => {
      outward = ball.spot().distance_to(center) / (radius + ball_radius)
      (1.0 - outward.hypot(middle / (height + ball_radius))) * (radius + ball_radius)
    }
  }
}

// A launch that would finish a hole but for its obstacles, and how deep it would go into them.
data NearMiss { launch: Launch, time: Int, depth: F64 }

fn near_miss(tried: Hole, launch: Launch, time: Int, most_skips: Int) -> NearMiss? {
  bare = Layout { cup: tried.layout.cup }
  shot = Shot.played(bare, tried.pond(), launch, time)
  if shot.skips() > most_skips { return none }
  if outcome.judge(shot, tried.skips_needed) is not :made(_) { return none }
  depths = shot.path.flat_map(ball => tried.layout.obstacles.map(it => depth_in(it, ball)))
  NearMiss { launch, time, depth: depths.max() else -1.0 }
}

// Moves each slider by up to `reach` notches.
fn varied(launch: Launch, reach: Int, edit rng: Rng) -> Launch {
  steps = List.filled_by(4, _ => rng.below(2 * reach + 1) - reach)
  Launch {
    ..launch.nudged(steps[0], steps[1]),
    speed: (launch.speed + steps[2]).clamp(100, 200),
    spin: (launch.spin + steps[3] * 100).clamp(1000, 5000),
  }
}

// A way through can be one launch in ten thousand, which samples would miss. So this takes the
// best of the starts, and works each toward the launch and the breeze that most nearly get through.
fn nearest_misses(tried: Hole, starts: [Launch], most_skips: Int = 99) -> List<NearMiss> {
  var rng = random.new(1), misses = starts.filter_map(it => near_miss(tried, it, 0, most_skips))
  misses.sort_with((a, b) => a.depth < b.depth)
  misses.truncate(5)
  for edit miss in misses {
    for round in 0..300 {
      launch = varied(miss.launch, 6 - round / 60, edit rng)
      time = if rng.below(3) == 0 { rng.below(300_000) } else { miss.time }
      next = near_miss(tried, launch, time, most_skips) else continue
      if next.depth < miss.depth { miss = next }
    }
  }

  misses
}

// A search can stop a little short of the nearest miss, so what it finds has to miss by this much.
const safe_miss = 0.06

test "the nearest that flat water comes to finishing a later hole is a clear miss" {
  set_time_limit(120s)
  tried = Hole { ..hole(each(3..=hole_count)), springs: [] }
  var rng = random.new(2)
  starts = List.filled_by(600, _ => Launch {
    aim: rng.below(301) - 150,
    loft: rng.below(161),
    speed: 120 + rng.below(81),
    spin: 1000 + 100 * rng.below(41),
  })

  misses = nearest_misses(tried, starts)
  expect misses.size == 5
  for miss in misses {
    expect miss.depth > safe_miss and not Play(tried).would_make(miss.launch, delay: miss.time)
  }
}

test "the nearest that a ball comes to flying to the green is a clear miss" {
  set_time_limit(120s)
  tried = Hole { ..hole(each(1..=hole_count)), skips_needed: 0 }
  aim = (tried.layout.cup.degrees() * -10.0).to_int_clamped(-150, 150)
  starts = List.filled_by(161, loft => Launch { aim, loft, speed: 200, spin: 5000 })
  misses = nearest_misses(tried, starts, most_skips: 0)
  expect misses.size == 5
  for miss in misses {
    expect miss.depth > safe_miss and not Play(tried).would_make(miss.launch, delay: miss.time)
  }
}

test "a first swing with the usual launch skips, but falls short" {
  shot = shot_on(1, Launch {})
  expect shot.skips() >= 5 and shot.ending == :sank
}
