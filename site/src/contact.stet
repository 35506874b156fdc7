// What happens when the ball touches the water, and how those touches are counted.
import ./vector { Point, velocity }
import ./water { Time, Water }

// Below this speed, in meters a second, the water can't carry the ball.
pub const slowest_skip = 5.5

// How the ball meets the water. The angles are in degrees: `descent` is below the horizontal,
// `ramp` is the water's rise along the ball's path, and `bank` is its rise to the ball's left.
// `spin` is backspin, in turns a minute.
pub data Impact { speed: F64, descent: F64, ramp: F64 = 0.0, bank: F64 = 0.0, spin: F64 }

pub type Verdict = held | too_slow | too_steep

pub fn Impact.between(motion: Point, spin: F64, water: Water) -> Impact {
  ahead = vector.heading(motion.spot().degrees())
  Impact {
    speed: motion.length(),
    descent: -motion.climb(),
    ramp: water.tilt(ahead),
    bank: water.tilt(ahead.turned_left()),
    spin,
  }
}

// The angle between the ball's path and the water where it lands.
pub fn Impact.angle(self) -> F64 { @descent + @ramp }

// Backspin drives water under the ball, which lets it survive a steeper landing.
pub fn Impact.steepest_skip(self) -> F64 { 13.0 + @spin / 500.0 }

pub fn Impact.verdict(self) -> Verdict {
  claim (result == :held) == (@speed >= 5.5 and @descent + @ramp <= 13.0 + @spin / 500.0)
  claim if result == :too_slow { not (@speed >= 5.5) }
  claim if result == :too_steep { not (@descent + @ramp <= 13.0 + @spin / 500.0) }

  // A ball that's both slow and steep is called slow, since no wave would have saved it.
  if not (@speed >= slowest_skip) { return :too_slow }
  if @angle() <= @steepest_skip() { :held } else { :too_steep }
}

// A player is never punished for a better contact.
pub proof fn faster_and_flatter_still_holds(impact: Impact, better: Impact) {
  require better.speed >= impact.speed, better.angle() <= impact.angle()
  require better.spin == impact.spin
  claim if impact.verdict() == :held { better.verdict() == :held }
}

// A steeper contact digs deeper, and so costs more speed.
pub fn Impact.exit_speed(self) -> F64 { @speed * (0.975 - 0.01 * max(@angle(), 0.0)) }

// The ball leaves at an angle to the water, so a ramp adds to its climb twice over.
pub fn Impact.exit_climb(self) -> F64 { @ramp + 2.5 + 0.62 * max(@angle(), 0.0) }

// How many degrees the ball is turned to its left. It carves downhill, like a ski.
pub fn Impact.turn(self) -> F64 { -1.3 * @bank }

pub fn Impact.exit_spin(self) -> F64 { @spin * 0.9 }

// One touch of the water, with the ball's velocity as it came in and the water that it met.
pub data Contact { time: Time, place: Point, motion: Point, spin: F64, water: Water }

pub fn Contact.impact(self) -> Impact { Impact.between(@motion, @spin, @water) }
pub fn Contact.verdict(self) -> Verdict { @impact().verdict() }

pub fn Contact.is_held(self) -> Bool {
  spec met = Impact.between(@motion, @spin, @water)
  claim result == (met.speed >= 5.5 and met.descent + met.ramp <= 13.0 + met.spin / 500.0)

  @verdict() == :held
}

pub fn Contact.exit_motion(self) -> Point {
  impact = @impact()
  velocity(impact.exit_speed(), @motion.spot().degrees() + impact.turn(), impact.exit_climb())
}

// A shot's contacts, and the skips that they earned.
pub type Tally { pub readonly contacts: List<Contact>, pub readonly skips: Int }
  claim @skips == @contacts.count(contact => contact.is_held())
  // Nothing follows a sinking.
  claim every i in 1..@contacts.size { @contacts[i - 1].is_held() }
  // No touch is counted twice.
  claim every later in 0..@contacts.size {
    every earlier in 0..later { @contacts[earlier].time < @contacts[later].time }
  }

pub fn Tally.new() -> Tally { Tally { contacts: [], skips: 0 } }

// Whether a contact at this time could come next.
pub fn Tally.is_open(self, time: Time) -> Bool {
  last = @contacts.last() else return true
  last.is_held() and last.time < time
}

pub fn Tally.add(edit self, contact: Contact) {
  require @is_open(contact.time)
  claim identical(@contacts, old @contacts + [contact])
  claim @skips == old @skips + (if contact.is_held() { 1 } else { 0 })

  if contact.is_held() { @skips += 1 }
  @contacts.push(contact)
}
