// Which panel is open. The pond stands still while one covers it, so no wave is missed.
import ./game
import ./setup

pub type Panel = scorecard | replay | help | notes
pub var shown: Panel? = none

pub fn open(panel: Panel) {
  setup.cancel_backswing()
  @shown = panel
}

pub fn close() { @shown = none }

pub live can_replay =
  not game.play.is_ball_out() and game.play.shot is some(shot) and shot.contacts().size > 0

pub fn open_replay() {
  if @can_replay { open(:replay) }
}
