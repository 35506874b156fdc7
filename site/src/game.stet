// The state of the game, and all that a player can do to it.
import storage
import widgets/dialog
import ./aiming
import ./caddie
import ./card { Card }
import ./course { HoleNumber, hole_count }
import ./cues
import ./launch { Launch }
import ./play { Play }
import ./score { Move }
import ./scorebook { Scorebook }
import ./sounds
import ./vector { Spot }

// The pond stands still while a panel covers it, so no wave is missed.
pub type Panel = scorecard | replay | help | notes
pub var panel: Panel? = none

live saved_card = storage.slot("card", Card())
pub live scores = @saved_card.value

live saved_book = storage.slot("rounds", Scorebook())
pub live book = @saved_book.value

// These are all none in practice, which is where a tab is left if another starts a new round.
var round_id: Size? = none
pub live round = if @book.latest?.id == @round_id { @book.latest } else { none }
pub live hole_score = @round?.on(@number)

// A reload goes back to what this tab was playing, and a new tab to what was last chosen in any.
live was_in_round_here = storage.slot("in_round_here", false, area: :session)
live was_in_round = storage.slot("in_round", false)

pub live is_round_waiting = @round is none and @book.has_unfinished()
pub live has_hole_ended = @hole_score?.total() is not none
pub live can_swing = not @play.is_ball_out() and not @has_hole_ended

pub var number: HoleNumber = @scores.first_unfinished() else 1
pub var play = Play(course.hole(@number))
pub var next_launch = Launch {}
pub var pebble_target = course.hole(@number).tip.pebble

// This is none unless Swing is being held, and then it grows from 0 to 1.
pub var backswing: F64? = none

pub var has_caddie = false

// Once the player starts on the next shot, the report of the last one gets out of the way.
pub var is_lining_up = false

pub live caddie_call = if @has_caddie and @can_swing {
  some(caddie.call(@play, @next_launch))
} else {
  none
}

pub live forecast = if @can_swing { some(@play.forecast(@next_launch)) } else { none }
pub live landing = aiming.landing(@next_launch)

pub fn open_panel(opened: Panel) {
  cancel_backswing()
  @panel = opened
}

pub live can_replay =
  not @play.is_ball_out() and @play.shot is some(shot) and shot.contacts().size > 0

pub fn open_replay() {
  if @can_replay { open_panel(:replay) }
}

pub fn close_panel() { @panel = none }

fn visit(hole: HoleNumber) {
  @number = hole
  @play = Play(course.hole(hole))
  @pebble_target = @play.hole.tip.pebble
  @has_caddie = false
  cancel_backswing()
  close_panel()
}

pub fn go_to(hole: HoleNumber) {
  if @round is not none { lose_ball() }
  if @book.latest is not none { remember(is_in_round: false) }
  @round_id = none
  visit(hole)
}

pub action start_round() {
  skip if running

  if not @saved_book.change(it => it.start(may_discard: false)) {
    is_sure = await dialog.confirm(
      "Discard your unfinished round?",
      detail: "Your stars and your best round stay.",
      accept: "Discard it",
      decline: "Keep it",
      is_destructive: true,
    )
    if not is_sure { return }
    _ = @saved_book.change(it => it.start(may_discard: true))
  }

  resume_round()
}

// After the last hole comes the scorecard.
pub fn resume_round() {
  lose_ball()
  latest = @book.latest else return
  if @round is none or not latest.is_finished() { visit(latest.next_hole() else hole_count) }
  @round_id = latest.id
  remember(is_in_round: not latest.is_finished())
  if latest.is_finished() { open_panel(:scorecard) }
}

task return_to_round {
  if @was_in_round_here.found else @was_in_round.value { resume_round() }
}

fn remember(is_in_round: Bool) {
  @was_in_round_here.set(is_in_round)
  @was_in_round.set(is_in_round)
}

fn lose_ball() { @saved_book.change(it => it.lose_ball()) }

// Charges the round for a move, and says whether it may be made. In practice, any move may.
fn charge(move: Move) -> Bool {
  (id, pond) = (@round?.id else return true, @play)
  @saved_book.change(it => it.make(id, move, pond))
}

pub fn pick_up() { _ = charge(:pick_up) }

pub fn go_on() {
  if @round is not none { return resume_round() }
  if HoleNumber.of(@number + 1) is some(next) { go_to(next) } else { open_panel(:scorecard) }
}

// The caddie sets up the shot on arriving, and the player may then change it.
pub fn toggle_caddie() {
  if not @has_caddie and not charge(:call_caddie) { return }
  @has_caddie = not @has_caddie
  if @has_caddie {
    @next_launch = @play.hole.tip.launch
    @pebble_target = @play.hole.tip.pebble
  }
}

pub fn set_launch(launch: Launch) {
  @next_launch = launch
  line_up()
}

fn line_up() { @is_lining_up = not @play.is_ball_out() }

pub fn aim_at(target: Spot) { set_launch(aiming.aimed_at(@next_launch, target)) }
pub fn nudge_launch(aim: Int, loft: Int) { set_launch(@next_launch.nudged(aim, loft)) }

// The target stays where it was if a pebble couldn't land at the new place.
pub fn move_pebble_target(target: Spot) {
  if @play.hole.layout.is_open_water(target) { @pebble_target = target }
}

// A step that ends on a log or a rock goes on to the water beyond it.
pub fn nudge_pebble_target(step: Spot) {
  spots = List.filled_by(8, i => @pebble_target + step * F64(i + 1))
  @pebble_target = spots.first_where(spot => @play.hole.layout.is_open_water(spot)) else return
}

pub fn throw_pebble() {
  if charge(:throw(@pebble_target)) { @play.throw_pebble(@pebble_target) }
  line_up()
}

pub fn begin_backswing() {
  if @backswing is none and @can_swing { @backswing = 0.0 }
  line_up()
}

pub fn cancel_backswing() { @backswing = none }

pub fn release_backswing() {
  if @backswing is not none { swing() }
}

pub fn swing() {
  @backswing = none
  if not charge(:swing) { return }
  if not @play.is_ball_out() { sounds.play(:swing) }
  @play.swing(@next_launch)
  @is_lining_up = false
}

pub live can_try_again = @play.can_take_back() and not @has_hole_ended

// Only the pond goes back. Nothing gives back a round's strokes, or costs a star.
pub fn try_again() {
  if @can_try_again { @play.take_back() }
}

pub fn let_run() { @play.let_run() }

// A hole that has ended has no swing to wait for, even if it was another tab that ended it.
task stop_waiting {
  run while @has_hole_ended

  let_run()
}

// How fast the pond's clock runs. It's slow in the backswing, so that a wave can be picked, and in
// flight, so that the skips can be seen.
fn tempo() -> F64 {
  if @backswing is not none { return 0.25 }
  shot = @play.shot else return 1.0
  last_contact = shot.contacts().last()?.time else shot.start
  if @play.now < last_contact { 0.6 } else { 1.0 }
}

fn advance(milliseconds: Size) {
  (before, was_ball_out) = (@play.now, @play.is_ball_out())
  @play.advance(milliseconds)
  if was_ball_out and @play.outcome() is some(:made(_)) { record() }
  if was_ball_out and not @play.is_ball_out() { _ = charge(:settle) }
  for cue in cues.since(@play, before) { sounds.play(cue) }
}

fn record() {
  (hole, shot) = (@number, @play.shot else return)
  @saved_card.change(it => it.record(hole, shot))
}

// The pond's clock counts whole milliseconds, so the rest of one is carried to the next frame.
task keep_time {
  run while @panel is none

  var last_frame = await Window.next_frame(), owed = 0.0
  loop {
    now = await Window.next_frame()

    // A hidden tab gets no frames, so a long gap counts as a short one.
    elapsed = min(now - last_frame, 250.0)
    last_frame = now
    owed += elapsed * tempo()
    advance(owed.to_int_clamped(0, 1000))
    owed -= owed.floor()
    @backswing = @backswing.map(raised => min(raised + elapsed / 300.0, 1.0))
  }
}

// A key that's let go in another window is never reported.
task drop_club_on_blur {
  loop {
    await Window.wait_for(["blur"])
    cancel_backswing()
  }
}
