// A visit to one hole. Its pond keeps every splash, from one ball to the next.
import ./course { Hole }
import ./launch { Launch }
import ./outcome { Outcome }
import ./shot { Shot }
import ./vector { Spot }
import ./water { Pond, Ripple, Time }

// How long a pebble is in the air, in milliseconds.
pub const pebble_flight = 700

pub type Play {
  pub readonly hole: Hole,
  pub readonly pond: Pond,
  pub readonly now: Time = 0,
  // The latest shot and the splash of the latest pebble, either of which may still be in the air.
  pub readonly shot: Shot? = none,
  pub readonly pebble: Ripple? = none,
}
  // While a ball is out, the pond on the screen is the one that its shot was played on.
  claim if @shot is some(shot) and @now < shot.end() { identical(@pond, shot.wake.pond) }

pub fn Play.new(hole: Hole) -> Play { Play { hole, pond: hole.pond() } }

pub fn Play.advance(edit self, milliseconds: Size) { @now += milliseconds }

pub fn Play.is_ball_out(self) -> Bool { @shot is some(shot) and @now < shot.end() }

// The latest shot's outcome stays hidden until the ball has stopped.
pub fn Play.outcome(self) -> Outcome? {
  if @is_ball_out() { return none }
  @judge(try @shot)
}

fn Play.judge(self, shot: Shot) -> Outcome { outcome.judge(shot, @hole.layout, @hole.skips_needed) }

pub fn Play.swing(edit self, launch: Launch) {
  claim if old @is_ball_out() { identical(self, old self) }
  claim if not old @is_ball_out() { @shot is some(shot) and identical(shot.wake.pond, @pond) }

  if @is_ball_out() { return }
  @pond.settle(@now)
  shot = Shot.played(@hole.layout, @pond, launch, @now)
  @pond = shot.wake.pond
  @shot = shot
}

pub fn Play.forecast(self, launch: Launch) -> Shot {
  Shot.forecast(@hole.layout, @pond, launch, @now)
}

// Whether a swing at this moment, or `delay` milliseconds later, would finish the hole.
pub fn Play.would_make(self, launch: Launch, delay: Int = 0) -> Bool {
  @judge(Shot.played(@hole.layout, @pond, launch, @now + delay)) is :made(_)
}

pub fn Play.can_throw(self) -> Bool {
  is_pebble_out = @pebble is some(pebble) and @now < pebble.born
  @hole.has_pebbles and not @is_ball_out() and not is_pebble_out
}

pub fn Play.throw_pebble(edit self, target: Spot) {
  claim if old @is_ball_out() or not @hole.has_pebbles { identical(self, old self) }

  if not @can_throw() or not @hole.layout.is_open_water(target) { return }
  pebble = Ripple { splash: :pebble, center: target, born: @now + pebble_flight }
  @pond.settle(@now)
  @pond.add(pebble)
  @pebble = pebble
}
