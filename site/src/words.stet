// What the page says about a contact, a shot or a score.
import ./contact { Contact, Impact, Verdict, slowest_skip }
import ./course { Hole }
import ./obstacle { Obstacle }
import ./outcome { Outcome }
import ./score { Score }
import ./shot { Shot }

pub fn degrees(angle: F64) -> Text { "{angle.to_fixed(1)}°" }
pub fn pace(speed: F64) -> Text { "{speed.to_fixed(1)} m/s" }

pub fn signed_degrees(angle: F64) -> Text {
  size = degrees(angle.abs())
  if size == "0.0°" { size } else if angle > 0.0 { "+{size}" } else { "−{size}" }
}

// A figure and its limit, with enough decimals to tell them apart.
fn compared(figure: F64, limit: F64) -> (Text, Text) {
  places = [1, 2, 3].first_where(it => figure.to_fixed(it) != limit.to_fixed(it)) else 4
  (figure.to_fixed(places), limit.to_fixed(places))
}

// What a contact was judged on, as the table, the close-up and the gauge all show it.
pub data Figures { speed: Text, angle: Text, limit: Text }

// A figure that fails gets enough decimals to be seen to fail.
pub fn figures(impact: Impact) -> Figures {
  var shown = Figures {
    speed: pace(impact.speed),
    angle: degrees(impact.angle()),
    limit: degrees(impact.steepest_skip()),
  }

  if impact.speed < slowest_skip { shown.speed = "{compared(impact.speed, slowest_skip).0} m/s" }
  if impact.angle() > impact.steepest_skip() {
    (angle, limit) = compared(impact.angle(), impact.steepest_skip())
    (shown.angle, shown.limit) = ("{angle}°", "{limit}°")
  }

  shown
}

pub table verdict(of: Verdict) -> Str {
  :held      => "held"
  :too_slow  => "was too slow"
  :too_steep => "was too steep"
}

// What a contact did to the ball. A turn of under a degree isn't worth a mention.
pub fn effect(impact: Impact) -> Text {
  turn = impact.turn()
  match impact.verdict() {
    :too_slow => "Sank: too slow"
    :too_steep => "Sank: too steep"
    :held if turn.abs() < 1.0 => "Skipped"
    :held => "Skipped {degrees(turn.abs())} {if turn > 0.0 { "left" } else { "right" }}"
  }
}

// Why a contact held or sank.
pub fn reason(impact: Impact) -> Text {
  (speed, slowest) = compared(impact.speed, slowest_skip)
  (angle, steepest) = compared(impact.angle(), impact.steepest_skip())
  match impact.verdict() {
    :held => "It met the water at {angle}°, within the {steepest}° that its backspin allows, and {speed} m/s was above the {slowest} that a skip needs."
    :too_slow => "It was down to {speed} m/s, and a skip needs {slowest}."
    :too_steep => "It met the water at {angle}°, and its backspin allows only {steepest}°."
  }
}

fn last_contact(shot: Shot) -> Contact { shot.contacts()[shot.contacts().size - 1] }

pub fn replay_heading(shot: Shot) -> Text {
  if shot.knock is some(knock) { return "The ball hit the {knock.obstacle.name()}" }
  "The last contact {verdict(last_contact(shot).verdict())}"
}

// This follows a heading that names any obstacle.
pub fn whole_reason(shot: Shot) -> Text {
  last = last_contact(shot)
  why = reason(last.impact())
  knock = shot.knock else return why
  if knock.time <= last.time { return "That knocked it down. {why}" }
  "That knocked it down on the grass, after a contact that held. {why}"
}

// The replay names an obstacle just when the ball hit it, and so does the report of a sinking.
pub proof fn only_what_was_hit_is_named(shot: Shot, obstacle: Obstacle) {
  require shot.contacts().size > 0

  spec was_hit = shot.knock is some(knock) and knock.obstacle.name() == obstacle.name()
  claim (replay_heading(shot) == "The ball hit the {obstacle.name()}") == was_hit
  claim (headline(shot, :sank) == "Hit the {obstacle.name()}") == was_hit
}

pub fn headline(shot: Shot, outcome: Outcome) -> Text {
  skips = shot.skips().with_noun("skip", "skips")
  match outcome {
    :made(3) => "In the cup, with {skips}!"
    :made(2) => "Inside the ring, with {skips}!"
    :made(_) => "On the green, with {skips}!"
    :too_few_skips => "That doesn't count"
    :missed_green => "Missed the green"
    :sank if shot.knock is some(knock) => "Hit the {knock.obstacle.name()}"
    :sank => if shot.skips() == 0 { "Straight in" } else { "Sank after {skips}" }
  }
}

pub fn detail(shot: Shot, outcome: Outcome, hole: Hole) -> Text {
  gap = shot.last_place().spot().distance_to(hole.layout.cup).to_fixed(1)
  match outcome {
    :made(3) => "There's no better way across."
    :made(_) | :missed_green => "It stopped {gap} m from the cup."
    :too_few_skips =>
      "It got there with {shot.skips()} of the {hole.skips_needed} skips that this hole needs."
    :sank => whole_reason(shot)
  }
}

pub fn against_par(over: Int) -> Text {
  if over == 0 { "E" } else if over > 0 { "+{over}" } else { "−{-over}" }
}

// These two are for a hole that has ended.
pub fn score_name(score: Score) -> Text {
  if score.end == :picked_up { return "Picked up" }
  if score.total() == 1 { return "Hole in one" }
  match score.over_par() else panic("the hole hasn't ended") {
    -2 => "Eagle"
    -1 => "Birdie"
    0 => "Par"
    1 => "Bogey"
    2 => "Double bogey"
    over => against_par(over)
  }
}

pub fn score_detail(score: Score) -> Text {
  total = score.total() else panic("the hole hasn't ended")
  var parts: List<Text> = [score.swings.with_noun("swing", "swings")]
  if score.paid_pebbles > 0 { parts.push("{score.paid_pebbles} for pebbles") }
  if score.has_paid_caddie { parts.push("{score.for_caddie()} for the caddie") }
  putts = score.putts().with_noun("putt", "putts")
  source = if total == score.strokes() { "from" } else { "the limit, after" }
  "You scored {total}, {source} {parts.join(", ")} and {putts}."
}
