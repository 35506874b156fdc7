// Turns the browser's frames into the pond's time.
import ./game
import ./panels
import ./setup

// How fast the pond's clock runs. It's slow in the backswing, so that a wave can be picked, and in
// flight, so that the skips can be seen.
fn tempo() -> F64 {
  if setup.backswing is not none { return 0.25 }
  shot = game.play.shot else return 1.0
  last_contact = shot.contacts().last()?.time else shot.start
  if game.play.now < last_contact { 0.6 } else { 1.0 }
}

// The pond's clock counts whole milliseconds, so the rest of one is carried to the next frame.
task keep_time {
  run while panels.shown is none

  var last_frame = await Window.next_frame(), owed = 0.0
  loop {
    now = await Window.next_frame()

    // A hidden tab gets no frames, so a long gap counts as a short one.
    elapsed = min(now - last_frame, 250.0)
    last_frame = now
    owed += elapsed * tempo()
    game.advance(owed.to_int_clamped(0, 1000))
    owed -= owed.floor()
    setup.raise_club(elapsed)
  }
}
