// Whether a shot finishes the hole, and how well.
import ./layout { Layout, green_radius, ring_radius }
import ./shot { Shot }

pub type Stars = Int where 1 <= it <= 3
pub type Outcome = made(Stars) | sank | missed_green | too_few_skips

// One star is for stopping on the green, two for stopping inside the ring, and three for the cup.
pub fn judge(shot: Shot, layout: Layout, skips_needed: Int) -> Outcome {
  spec from_cup = shot.last_place().spot().distance_to(layout.cup)
  spec is_home = shot.ending == :holed or (shot.ending == :stopped and from_cup <= green_radius)
  spec skips = shot.wake.tally.contacts.count(contact => contact.is_held())
  claim (result is :made(_)) == (is_home and skips >= skips_needed)
  claim (result == :made(3)) == (shot.ending == :holed and skips >= skips_needed)
  claim (result == :sank) == (shot.ending == :sank)

  if shot.ending == :sank { return :sank }
  stars = stars_for(shot, layout) else return :missed_green
  if shot.skips() < skips_needed { :too_few_skips } else { :made(stars) }
}

fn stars_for(shot: Shot, layout: Layout) -> Stars? {
  if shot.ending == :holed { return 3 }
  rest = shot.last_place().spot()
  if shot.ending != :stopped or not layout.is_on_green(rest) { return none }
  if rest.distance_to(layout.cup) <= ring_radius { 2 } else { 1 }
}
