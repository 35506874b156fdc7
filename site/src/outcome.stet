// Whether a shot finishes the hole, and how well.
import ./layout { ring_radius }
import ./shot { Shot }

pub type Stars = Int where 1 <= it <= 3
pub type Outcome = made(Stars) | sank | missed_green | too_few_skips

// One star is for stopping on the green, two for stopping inside the ring, and three for the cup.
pub fn judge(shot: Shot, skips_needed: Int) -> Outcome {
  spec from_cup = shot.last_place().spot().distance_to(shot.layout.cup)
  spec is_home = shot.ending == :holed or (shot.ending == :stopped and from_cup <= 2.8)
  spec skips = shot.wake.tally.contacts.count(contact => contact.is_held())
  claim (result is :made(_)) == (is_home and skips >= skips_needed)
  claim (result == :made(3)) == (shot.ending == :holed and skips >= skips_needed)
  claim (result == :made(2))
    == (shot.ending == :stopped and from_cup <= 1.1 and skips >= skips_needed)
  claim (result == :too_few_skips) == (is_home and skips < skips_needed)
  claim (result == :sank) == (shot.ending == :sank)

  // However the shot says that it ended, no ball gets stars for a place that it isn't in.
  claim if result is :made(stars) { from_cup <= [2.8, 1.1, 0.2][stars - 1] }

  if shot.ending == :sank { return :sank }
  stars = stars_for(shot) else return :missed_green
  if shot.skips() < skips_needed { :too_few_skips } else { :made(stars) }
}

fn stars_for(shot: Shot) -> Stars? {
  if shot.ending == :holed { return 3 }
  rest = shot.last_place().spot()
  if shot.ending != :stopped or not shot.layout.is_on_green(rest) { return none }
  if rest.distance_to(shot.layout.cup) <= ring_radius { 2 } else { 1 }
}
