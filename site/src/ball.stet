// How the ball moves in the air and on grass, a millisecond at a time.
import ./launch { Launch }
import ./layout { Layout, cup_radius, tee_height }
import ./vector { Point, Spot, heading }
import ./water { Water }

const step = 0.001
const gravity = 9.8
const drag = 0.004
const lift = 0.00003

// The green is a shallow bowl. Its pull is less than its friction, so a ball can stop anywhere.
const bowl_pull = 0.7
const green_friction = 1.5
const rough_friction = 6.0

// A ball that's faster than this runs over the cup.
const fastest_drop = 1.7

// `place` is the ball's lowest point, and `spin` is its backspin in turns a minute.
pub data Ball { place: Point, motion: Point, spin: F64 }

pub fn Ball.struck(launch: Launch) -> Ball {
  Ball { place: Point { z: tee_height }, motion: launch.motion(), spin: F64(launch.spin) }
}

// Backspin holds the ball up a little, and the air slows it.
pub fn Ball.fly(edit self) {
  @motion = @motion * (1.0 - drag * @motion.length() * step)
  @motion.z += (lift * @spin * @motion.spot().length() - gravity) * step
  @place = @place + @motion * step
}

// Just after a skip, the water may rise faster than the ball does. The ball then rides up it.
pub fn Ball.ride(edit self, water: Water) {
  // It's sent up faster than the slope rises under it, so that it doesn't surf along unjudged.
  claim not (@motion.z < water.slope.dot(@motion.spot()) + 0.7)

  @place.z = water.height
  @motion.z = max(@motion.z, water.slope.dot(@motion.spot()) + 0.7)
}

// Whatever the ball hits takes nearly all its speed, and sends it back.
pub fn Ball.rebound(edit self) {
  @motion = (@motion.spot() * -0.08).at_height(0.0)
  @spin = 0.0
}

// A ball that's in a rock or a log goes to the nearest clear place at its height, and heads away
// from where it was knocked. Its fall isn't slowed, so it can't rest on one, or wedge between two.
pub fn Ball.slide_clear(edit self, layout: Layout, knocked_at: Spot) {
  claim layout.solid_at(@place) is none
  claim identical(@place.z, old @place.z) and identical(@motion.z, old @motion.z)

  solid = layout.solid_at(@place) else return
  @place = nearest_clear(layout, @place, solid.downhill(@place.spot()))
  away = heading((@place.spot() - knocked_at).degrees())
  @motion = (away * @motion.spot().length()).at_height(@motion.z)
}

// The search for a clear place goes round circles that are each this many meters wider, and tries
// a place on each every this many degrees.
const search_step = 0.002
const search_turn = 5

// The search ends, since no solid goes on forever: a wide enough circle lies outside them all.
fn nearest_clear(layout: Layout, ball: Point, downhill: F64) -> Point {
  claim layout.solid_at(result) is none and identical(result.z, ball.z)

  var circle = 1
  loop {
    // This begins straight downhill, and then goes ever farther to the right and the left in turn.
    for turn in 0..360 / search_turn {
      aside = F64((turn + 1) / 2 * search_turn) * (if turn % 2 == 0 { 1.0 } else { -1.0 })
      spot = ball.spot() + heading(downhill + aside) * (F64(circle) * search_step)
      if layout.solid_at(spot.at_height(ball.z)) is none { return spot.at_height(ball.z) }
    }

    circle += 1
  }
}

// The ball has come down to the grass. It bounces if it fell fast enough, and otherwise it rolls.
pub fn Ball.meet_grass(edit self, layout: Layout) {
  @place.z = 0.0
  if @motion.z > -0.3 { return @roll(layout) }

  // The first bounce is the hard one, and it's where the backspin bites.
  kept = if @spin > 0.0 { 0.55 - @spin / 14_000.0 } else { 0.9 }
  @motion = (@motion.spot() * kept).at_height(@motion.z * -0.4)
  @spin = 0.0
}

fn Ball.roll(edit self, layout: Layout) {
  var motion = @motion.spot(), friction = rough_friction
  if layout.is_on_green(@place.spot()) {
    friction = green_friction
    toward_cup = layout.cup - @place.spot()
    motion = motion + toward_cup * (bowl_pull * step / max(toward_cup.length(), cup_radius))
  }

  speed = motion.length()
  motion = if speed > friction * step { motion * (1.0 - friction * step / speed) } else { Spot {} }
  @motion = motion.at_height(0.0)
}

pub fn Ball.is_still(self) -> Bool { @motion == Point {} }

pub fn Ball.drops_into(self, cup: Spot) -> Bool {
  claim result == (@place.spot().distance_to(cup) <= 0.2 and @motion.spot().length() <= 1.7)

  @place.spot().distance_to(cup) <= cup_radius and @motion.spot().length() <= fastest_drop
}
