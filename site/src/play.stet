// A visit to one hole. Its pond keeps every splash, from one ball to the next.
import ./course { Hole }
import ./launch { Launch }
import ./outcome { Outcome }
import ./shot { Shot }
import ./vector { Spot }
import ./water { Pond, Ripple, Time }

// How long a pebble is in the air, in milliseconds.
pub const pebble_flight = 700

pub type Play {
  pub readonly hole: Hole,
  pub readonly pond: Pond,
  pub readonly now: Time = 0,
  // The latest shot and the splash of the latest pebble, either of which may still be in the air.
  pub readonly shot: Shot? = none,
  pub readonly pebble: Ripple? = none,
  // The clock stands still from when a shot is taken back until the player goes on.
  pub readonly is_waiting: Bool = false,
  // A shot has the time and the pond of its swing, so this is all else that taking it back needs.
  pebble_at_swing: Ripple? = none,
}
  claim if @is_waiting { @shot is none }
  // Whatever happens after a swing, all that's needed to go back to it is kept.
  claim every method except [swing, take_back] {
    identical(@shot, old @shot) and identical(@pebble_at_swing, old @pebble_at_swing)
  }
  // Water that waits doesn't change until it has been started.
  claim every method {
    if old @is_waiting and @is_waiting { identical(self, old self) }
  }
  // While a ball is out, the pond on the screen is the one that its shot was played on.
  claim if @shot is some(shot) and @now < shot.end() { identical(@pond, shot.wake.pond) }
  claim if @shot is some(shot) { identical(shot.layout, @hole.layout) }
  // The springs and the breeze are always the hole's own.
  claim identical(@pond, Pond { ..@hole.pond(), ripples: @pond.ripples })
  claim if @shot is some(shot) {
    identical(shot.wake.found, Pond { ..@hole.pond(), ripples: shot.wake.found.ripples })
  }
  claim every method { identical(@hole, old @hole) }
  // Only taking a shot back turns the clock back, or takes a ripple away before it has died.
  claim every method except [take_back] {
    @now >= old @now and keeps_living(old @pond.ripples, @pond.ripples, @now)
  }

spec fn keeps_living(before: [Ripple], after: [Ripple], now: Time) -> Bool {
  every ripple in before {
    ripple.is_spent(now) or any kept in after { identical(kept, ripple) }
  }
}

pub fn Play.new(hole: Hole) -> Play { Play { hole, pond: hole.pond() } }

pub fn Play.advance(edit self, milliseconds: Size) {
  claim @is_waiting == old @is_waiting
  claim @now == old @now + (if @is_waiting { 0 } else { milliseconds })

  if not @is_waiting { @now += milliseconds }
}

pub fn Play.is_ball_out(self) -> Bool { @shot is some(shot) and @now < shot.end() }

// The latest shot's outcome stays hidden until the ball has stopped.
pub fn Play.outcome(self) -> Outcome? {
  claim result
    == if @is_ball_out() { none } else { @shot.map(it => outcome.judge(it, @hole.skips_needed)) }

  if @is_ball_out() { return none }
  @judge(try @shot)
}

fn Play.judge(self, shot: Shot) -> Outcome { outcome.judge(shot, @hole.skips_needed) }

pub fn Play.swing(edit self, launch: Launch) {
  claim if old @is_ball_out() { identical(self, old self) }
  claim if not old @is_ball_out() { @shot is some(shot) and identical(shot.wake.pond, @pond) }

  claim not @is_waiting

  // The ball is hit now, into just the water that was there.
  claim if not old @is_ball_out() {
    @shot is some(shot) and shot.start == old @now and every time: Time {
      if time >= @now {
        identical(shot.wake.found.surface(time), (old @pond).surface(time))
      }
    }
  }

  if @is_ball_out() { return }
  @pond.settle(@now)
  shot = Shot.played(@hole.layout, @pond, launch, @now)
  @pond = shot.wake.pond
  @shot = shot
  @pebble_at_swing = @pebble
  @is_waiting = false
}

pub fn Play.can_take_back(self) -> Bool { @shot is not none and not @is_ball_out() }

// Goes back to the moment of the last swing, and waits there.
pub fn Play.take_back(edit self) {
  claim if old @shot is some(shot) and old @now >= shot.end() {
    @is_waiting
      and @now == shot.start
      and identical(@pond, shot.wake.found)
      and identical(@pebble, old @pebble_at_swing)
  } else {
    identical(self, old self)
  }

  if not @can_take_back() { return }
  shot = @shot.take() else return
  @pond = shot.wake.found
  @now = shot.start
  @pebble = @pebble_at_swing
  @is_waiting = true
}

pub fn Play.let_run(edit self) {
  claim identical(self, Play { ..old self, is_waiting: false })

  @is_waiting = false
}

pub fn Play.forecast(self, launch: Launch) -> Shot {
  claim result.start == @now and identical(result.wake.found, @pond)

  Shot.forecast(@hole.layout, @pond, launch, @now)
}

// Whether a swing at this moment, or `delay` milliseconds later, would finish the hole.
pub fn Play.would_make(self, launch: Launch, delay: Int = 0) -> Bool {
  @judge(Shot.played(@hole.layout, @pond, launch, @now + delay)) is :made(_)
}

pub fn Play.can_throw(self) -> Bool {
  is_pebble_out = @pebble is some(pebble) and @now < pebble.born
  @hole.has_pebbles and not @is_ball_out() and not is_pebble_out
}

pub fn Play.throw_pebble(edit self, target: Spot) {
  claim if old @is_ball_out() or not @hole.has_pebbles { identical(self, old self) }
  claim if old @can_throw() and @hole.layout.is_open_water(target) {
    not @is_waiting
      and identical(
        @pond.ripples,
        water.living(old @pond.ripples, @now)
          + [Ripple { splash: :pebble, center: target, born: @now + 700 }],
      )
  } else {
    identical(self, old self)
  }

  if not @can_throw() or not @hole.layout.is_open_water(target) { return }
  pebble = Ripple { splash: :pebble, center: target, born: @now + pebble_flight }
  @pond.settle(@now)
  @pond.add(pebble)
  @pebble = pebble
  @is_waiting = false
}

fn after_swing(take play: Play, launch: Launch) -> Play {
  play.swing(launch)
  play
}

fn after_taking_back(take play: Play, pause: Size) -> Play {
  play.take_back()
  play.advance(pause)
  play
}

// `later` is the hole after any waiting and any pebbles, which keep the shot and the pebble of its
// swing.
pub proof fn a_shot_is_repeated(before: Play, launch: Launch, later: Play, pause: Size) {
  require not before.is_ball_out() and not later.is_ball_out()
  require after_swing(before, launch) returns _
  require identical(later.shot, after_swing(before, launch).shot)
  require identical(later.pebble_at_swing, after_swing(before, launch).pebble_at_swing)

  // The hole waits as it was at the swing.
  claim if after_taking_back(later, pause) returns waiting {
    waiting.is_waiting
      and waiting.now == before.now
      and identical(waiting.pebble, before.pebble)
      and identical(waiting.pond.ripples, water.living(before.pond.ripples, before.now))
  }

  // The same launch is then the same shot, down to each contact and each place on its path.
  claim if after_taking_back(later, pause) returns waiting {
    if after_swing(waiting, launch) returns second { identical(second.shot, later.shot) }
  }
}
