// The caddie watches the water, and says when to swing.
import ./launch { Launch }
import ./play { Play }

pub table Call | text: Str {
  wait         | "Not yet"
  ready        | "Get ready…"
  now          | "Now!"
}

// The warning comes half a second early, which leaves time to take hold of the club.
pub fn call(play: Play, launch: Launch) -> Call {
  if play.is_ball_out() { return :wait }
  if play.would_make(launch) { return :now }
  if [250, 500].any(delay => play.would_make(launch, delay: delay)) { :ready } else { :wait }
}
