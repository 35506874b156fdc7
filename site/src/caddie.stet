// The caddie watches the water, and says when to swing.
import ./launch { Launch }
import ./play { Play }

pub table Call | text: Str {
  wait         | "Not yet"
  ready        | "Get ready…"
  now          | "Now!"
}

// A player takes up to 0.4 seconds to let go, which is 100 ms of the pond's time with Swing held.
// Some chances are far shorter than that, so a call has to be good for all of these delays.
const reactions = [0, 25, 50, 75, 100]

// The warning comes half a second early, which leaves time to take hold of the club.
pub fn call(play: Play, launch: Launch) -> Call {
  if play.is_ball_out() { return :wait }

  // While the water waits, a swing can't be late, and no better moment is on its way.
  if play.is_waiting {
    return if play.would_make(launch) { :now } else { :wait }
  }

  if reactions.all(delay => play.would_make(launch, delay: delay)) { return :now }
  if [250, 500].any(delay => play.would_make(launch, delay: delay)) { :ready } else { :wait }
}
