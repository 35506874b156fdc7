// The hole that's being played, and the moves that change its pond.
import ../course { HoleNumber }
import ../cues
import ../play { Play }
import ../sounds
import ./panels
import ./rounds
import ./saves
import ./setup

pub var number: HoleNumber = saves.opening_hole()
pub var play = Play(course.hole(@number))

pub live can_swing = not @play.is_ball_out() and not rounds.has_hole_ended
pub live can_try_again = @play.can_take_back() and not rounds.has_hole_ended

// Starts a fresh pond on this hole.
pub fn visit(hole: HoleNumber) {
  @number = hole
  @play = Play(course.hole(hole))
  setup.begin_hole()
  panels.close()
}

pub fn practice(hole: HoleNumber) {
  rounds.leave()
  visit(hole)
}

// After the last hole comes the scorecard.
pub fn go_on() {
  if rounds.current is not none { return rounds.catch_up() }
  if HoleNumber.of(@number + 1) is some(next) { practice(next) } else { panels.open(:scorecard) }
}

pub fn throw_pebble() {
  if rounds.charge(:throw(setup.pebble_target)) { @play.throw_pebble(setup.pebble_target) }
  setup.line_up()
}

pub fn swing() {
  setup.cancel_backswing()
  if not rounds.charge(:swing) { return }
  if not @play.is_ball_out() { sounds.play(:swing) }
  @play.swing(setup.next_launch)
  setup.stop_lining_up()
}

// Only the pond goes back. Nothing gives back a round's strokes, or costs a star.
pub fn try_again() {
  if @can_try_again { @play.take_back() }
}

pub fn let_run() { @play.let_run() }

// A hole that has ended has no swing to wait for, even if it was another tab that ended it.
task stop_waiting {
  run while rounds.has_hole_ended

  let_run()
}

pub fn advance(milliseconds: Size) {
  (before, was_ball_out) = (@play.now, @play.is_ball_out())
  @play.advance(milliseconds)
  if was_ball_out and not @play.is_ball_out() { score_shot() }
  for cue in cues.since(@play, before) { sounds.play(cue) }
}

fn score_shot() {
  if @play.outcome() is some(:made(_)) and @play.shot is some(shot) {
    saves.record_stars(@number, shot)
  }

  _ = rounds.charge(:settle)
}
