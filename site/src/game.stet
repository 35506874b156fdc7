// The state of the game, and all that a player can do to it.
import ./course { HoleNumber }
import ./play { Play }

pub var number: HoleNumber = 1
pub var play = Play(course.hole(1))

// The pond's clock counts whole milliseconds, so the rest of one is carried to the next frame.
task keep_time {
  var last_frame = await Window.next_frame(), owed = 0.0
  loop {
    now = await Window.next_frame()

    // A hidden tab gets no frames, so a long gap counts as a short one.
    owed += min(now - last_frame, 100.0)
    last_frame = now
    @play.advance(owed.to_int_clamped(0, 1000))
    owed -= owed.floor()
  }
}
