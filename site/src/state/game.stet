// The state of the game, and all that a player can do to it.
import ../aiming
import ../caddie
import ../course { HoleNumber }
import ../cues
import ../launch { Launch }
import ../play { Play }
import ../sounds
import ../vector { Spot }
import ./panels
import ./rounds
import ./saves

pub live can_swing = not @play.is_ball_out() and not rounds.has_hole_ended

pub var number: HoleNumber = saves.star_card.first_unfinished() else 1
pub var play = Play(course.hole(@number))
pub var next_launch = Launch {}
pub var pebble_target = course.hole(@number).tip.pebble

// This is none unless Swing is being held, and then it grows from 0 to 1.
pub var backswing: F64? = none

pub var has_caddie = false

// Once the player starts on the next shot, the report of the last one gets out of the way.
pub var is_lining_up = false

pub live caddie_call = if @has_caddie and @can_swing {
  some(caddie.call(@play, @next_launch))
} else {
  none
}

pub live forecast = if @can_swing { some(@play.forecast(@next_launch)) } else { none }
pub live landing = aiming.landing(@next_launch)

// Starts a fresh pond on this hole.
pub fn visit(hole: HoleNumber) {
  @number = hole
  @play = Play(course.hole(hole))
  @pebble_target = @play.hole.tip.pebble
  @has_caddie = false
  cancel_backswing()
  panels.close()
}

pub fn practice(hole: HoleNumber) {
  rounds.leave()
  visit(hole)
}

// After the last hole comes the scorecard.
pub fn go_on() {
  if rounds.current is not none { return rounds.catch_up() }
  if HoleNumber.of(@number + 1) is some(next) { practice(next) } else { panels.open(:scorecard) }
}

// The caddie sets up the shot on arriving, and the player may then change it.
pub fn toggle_caddie() {
  if not @has_caddie and not rounds.charge(:call_caddie) { return }
  @has_caddie = not @has_caddie
  if @has_caddie {
    @next_launch = @play.hole.tip.launch
    @pebble_target = @play.hole.tip.pebble
  }
}

pub fn set_launch(launch: Launch) {
  @next_launch = launch
  line_up()
}

fn line_up() { @is_lining_up = not @play.is_ball_out() }

pub fn aim_at(target: Spot) { set_launch(aiming.aimed_at(@next_launch, target)) }
pub fn nudge_launch(aim: Int, loft: Int) { set_launch(@next_launch.nudged(aim, loft)) }

// The target stays where it was if a pebble couldn't land at the new place.
pub fn move_pebble_target(target: Spot) {
  if @play.hole.layout.is_open_water(target) { @pebble_target = target }
}

// A step that ends on a log or a rock goes on to the water beyond it.
pub fn nudge_pebble_target(step: Spot) {
  spots = List.filled_by(8, i => @pebble_target + step * F64(i + 1))
  @pebble_target = spots.first_where(spot => @play.hole.layout.is_open_water(spot)) else return
}

pub fn throw_pebble() {
  if rounds.charge(:throw(@pebble_target)) { @play.throw_pebble(@pebble_target) }
  line_up()
}

pub fn begin_backswing() {
  if @backswing is none and @can_swing { @backswing = 0.0 }
  line_up()
}

pub fn cancel_backswing() { @backswing = none }

pub fn release_backswing() {
  if @backswing is not none { swing() }
}

pub fn swing() {
  @backswing = none
  if not rounds.charge(:swing) { return }
  if not @play.is_ball_out() { sounds.play(:swing) }
  @play.swing(@next_launch)
  @is_lining_up = false
}

pub live can_try_again = @play.can_take_back() and not rounds.has_hole_ended

// Only the pond goes back. Nothing gives back a round's strokes, or costs a star.
pub fn try_again() {
  if @can_try_again { @play.take_back() }
}

pub fn let_run() { @play.let_run() }

// A hole that has ended has no swing to wait for, even if it was another tab that ended it.
task stop_waiting {
  run while rounds.has_hole_ended

  let_run()
}

// How fast the pond's clock runs. It's slow in the backswing, so that a wave can be picked, and in
// flight, so that the skips can be seen.
fn tempo() -> F64 {
  if @backswing is not none { return 0.25 }
  shot = @play.shot else return 1.0
  last_contact = shot.contacts().last()?.time else shot.start
  if @play.now < last_contact { 0.6 } else { 1.0 }
}

fn advance(milliseconds: Size) {
  (before, was_ball_out) = (@play.now, @play.is_ball_out())
  @play.advance(milliseconds)
  if was_ball_out and @play.outcome() is some(:made(_)) and @play.shot is some(shot) {
    saves.record_stars(@number, shot)
  }

  if was_ball_out and not @play.is_ball_out() { _ = rounds.charge(:settle) }
  for cue in cues.since(@play, before) { sounds.play(cue) }
}

// The pond's clock counts whole milliseconds, so the rest of one is carried to the next frame.
task keep_time {
  run while panels.shown is none

  var last_frame = await Window.next_frame(), owed = 0.0
  loop {
    now = await Window.next_frame()

    // A hidden tab gets no frames, so a long gap counts as a short one.
    elapsed = min(now - last_frame, 250.0)
    last_frame = now
    owed += elapsed * tempo()
    advance(owed.to_int_clamped(0, 1000))
    owed -= owed.floor()
    @backswing = @backswing.map(raised => min(raised + elapsed / 300.0, 1.0))
  }
}

// A key that's let go in another window is never reported.
task drop_club_on_blur {
  loop {
    await Window.wait_for(["blur"])
    cancel_backswing()
  }
}
