// What the player is setting up: the launch, the pebble's target, the caddie and the backswing.
import ../aiming
import ../caddie
import ../course
import ../launch { Launch }
import ../vector { Spot }
import ./game
import ./rounds
import ./saves

pub var next_launch = Launch {}
pub var pebble_target = course.hole(saves.opening_hole()).tip.pebble
pub var has_caddie = false

// This is none unless Swing is being held, and then it grows from 0 to 1.
pub var backswing: F64? = none

// Once the player starts on the next shot, the report of the last one gets out of the way.
pub var is_lining_up = false

pub live forecast = if game.can_swing { some(game.play.forecast(@next_launch)) } else { none }
pub live landing = aiming.landing(@next_launch)

pub live caddie_call = if @has_caddie and game.can_swing {
  some(caddie.call(game.play, @next_launch))
} else {
  none
}

// The launch stays as it was on the hole before.
pub fn begin_hole() {
  @pebble_target = game.play.hole.tip.pebble
  @has_caddie = false
  cancel_backswing()
}

pub fn line_up() { @is_lining_up = not game.play.is_ball_out() }
pub fn stop_lining_up() { @is_lining_up = false }

pub fn set_launch(launch: Launch) {
  @next_launch = launch
  line_up()
}

pub fn aim_at(target: Spot) { set_launch(aiming.aimed_at(@next_launch, target)) }
pub fn nudge_launch(aim: Int, loft: Int) { set_launch(@next_launch.nudged(aim, loft)) }

// The target stays where it was if a pebble couldn't land at the new place.
pub fn move_pebble_target(target: Spot) {
  if game.play.hole.layout.is_open_water(target) { @pebble_target = target }
}

// A step that ends on a log or a rock goes on to the water beyond it.
pub fn nudge_pebble_target(step: Spot) {
  spots = List.filled_by(8, i => @pebble_target + step * F64(i + 1))
  @pebble_target = spots.first_where(spot => game.play.hole.layout.is_open_water(spot)) else return
}

// The caddie sets up the shot on arriving, and the player may then change it.
pub fn toggle_caddie() {
  if not @has_caddie and not rounds.charge(:call_caddie) { return }
  @has_caddie = not @has_caddie
  if @has_caddie {
    @next_launch = game.play.hole.tip.launch
    @pebble_target = game.play.hole.tip.pebble
  }
}

pub fn begin_backswing() {
  if @backswing is none and game.can_swing { @backswing = 0.0 }
  line_up()
}

// The club takes 0.3 seconds of real time to go all the way back.
pub fn raise_club(milliseconds: F64) {
  @backswing = @backswing.map(raised => min(raised + milliseconds / 300.0, 1.0))
}

pub fn cancel_backswing() { @backswing = none }

pub fn release_backswing() {
  if @backswing is not none { game.swing() }
}

// A key that's let go in another window is never reported.
task drop_club_on_blur {
  loop {
    await Window.wait_for(["blur"])
    cancel_backswing()
  }
}
