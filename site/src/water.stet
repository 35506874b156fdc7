// The pond's waves. The water has no state but the splashes that were made in it, so its shape at
// any moment can be worked out again. The ball and every picture ask `Surface.at` for that shape.
import math { tau }
import ./vector { Spot }

// A time on the pond's own clock, in milliseconds.
pub type Time = Int

// `steepness` is about the greatest slope of the waves, and `life` is how long they last.
pub table Splash | steepness: F64 | wavelength: F64 | life: Int {
  skip           | 0.07           | 1.0             | 5500
  plunge         | 0.19           | 2.0             | 9000
  pebble         | 0.19           | 2.2             | 9000
  spring         | 0.15           | 2.0             | 7500
}

// Each splash sends out this many crests, one behind another.
const crests = 3.0

// The waves build up over about this distance from the splash, so that its center is smooth.
const core_radius = 0.35

pub data Ripple { splash: Splash, center: Spot, born: Time }

// A place where the water wells up by itself, once in each `period`.
pub data Spring { center: Spot, period: Period }
type Period = Int where 2500 <= it <= 60_000

pub data Pond { ripples: List<Ripple> = [], springs: List<Spring> = [], breeze: F64 = 0.0 }

// The water at one place. `slope` points uphill, and its length is the rise in each meter.
pub data Water { height: F64 = 0.0, slope: Spot = Spot {} }

// A ripple at one moment. Its waves lie between `front` and `front - width` from its center.
data Ring { center: Spot, front: F64, width: F64, amplitude: F64 }

// The whole pond at one moment.
pub type Surface { rings: List<Ring>, breeze: F64, seconds: F64 }

// Long waves outrun short ones, as they do on deep water.
pub fn Splash.speed(self) -> F64 { 1.25 * @wavelength.sqrt() }

// The ring of a splash that was made `age` milliseconds ago.
fn Splash.ring(self, center: Spot, age: F64) -> Ring {
  spent = min(age / F64(@life), 1.0)
  Ring {
    center,
    front: @speed() * age / 1000.0,
    width: crests * @wavelength,
    amplitude: @steepness * @wavelength / tau * (1.0 - spent * spent).powi(2),
  }
}

pub fn Ripple.age(self, time: Time) -> F64 { F64(time) - F64(@born) }

pub fn Ripple.is_moving(self, time: Time) -> Bool { @born < time and not @is_spent(time) }

pub fn Ripple.is_spent(self, time: Time) -> Bool { time >= @born.saturating_add(@splash.life) }

// A spring's waves last for at most three of its periods.
fn Spring.rings(self, time: Time) -> List<Ring> {
  age = F64(time.floor_mod(@period))
  [0.0, 1.0, 2.0].map(earlier => Splash.spring.ring(@center, age + earlier * F64(@period)))
}

pub fn Pond.surface(self, time: Time) -> Surface {
  moving = @ripples.filter(ripple => ripple.is_moving(time))
  rings = moving.map(ripple => ripple.splash.ring(ripple.center, ripple.age(time)))
  Surface {
    rings: rings + @springs.flat_map(spring => spring.rings(time)),
    breeze: @breeze,
    seconds: F64(time) / 1000.0,
  }
}

// A splash never changes what the water was before it.
pub fn Pond.add(edit self, ripple: Ripple) {
  claim identical(self, Pond { ..old self, ripples: @ripples })
  claim identical(@ripples, old @ripples + [ripple])
  claim every time: Time {
    if time <= ripple.born { identical(@surface(time), (old self).surface(time)) }
  }

  @ripples.push(ripple)
}

// Drops the ripples that have died away by `now`.
pub fn Pond.settle(edit self, now: Time) {
  claim identical(self, Pond { ..old self, ripples: @ripples })
  claim identical(@ripples, living(old @ripples, now))

  // No wave that could still be seen or met is lost.
  claim every time: Time {
    if time >= now { identical(@surface(time), (old self).surface(time)) }
  }

  prove every time: Time {
    if time >= now {
      identical(moving_at(living(@ripples, now), time), moving_at(@ripples, time))
    }
  } by {
    if time >= now { spent_stays_still(@ripples, now, time) }
  }

  @ripples.retain(ripple => not ripple.is_spent(now))
}

pub spec fn living(ripples: [Ripple], now: Time) -> [Ripple] {
  ripples.filter(ripple => not ripple.is_spent(now))
}

spec fn moving_at(ripples: [Ripple], time: Time) -> [Ripple] {
  ripples.filter(ripple => ripple.is_moving(time))
}

proof fn spent_stays_still(ripples: [Ripple], now: Time, time: Time) {
  require time >= now
  claim identical(moving_at(living(ripples, now), time), moving_at(ripples, time))

  if ripples.size > 0 { spent_stays_still(ripples[..ripples.size - 1], now, time) }
}

// Where waves cross, their heights add up, and so do their slopes.
pub fn Surface.at(self, spot: Spot) -> Water {
  var water = @ruffle(spot)
  for ring in @rings {
    (dx, dy) = (spot.x - ring.center.x, spot.y - ring.center.y)
    distance = (dx * dx + dy * dy).sqrt()
    if distance >= ring.front or distance <= max(ring.front - ring.width, 0.0) { continue }

    (height, rise) = ring.profile(distance)
    water.height += height
    water.slope.x += rise * dx / distance
    water.slope.y += rise * dy / distance
  }

  water
}

// The height at a distance from the center, and how fast it rises going outward. It's a sine wave
// inside an envelope, which swells just behind the front and then tails off.
fn Ring.profile(self, distance: F64) -> (F64, F64) {
  behind = (@front - distance) / @width
  envelope = 6.75 * behind * (1.0 - behind) * (1.0 - behind)
  envelope_rise = -6.75 * (1.0 - behind) * (1.0 - 3.0 * behind) / @width

  wave = sine(crests * behind)
  wave_rise = -crests / @width * sine_rise(crests * behind)

  reach = distance * distance + core_radius * core_radius
  core = distance * distance / reach
  core_rise = 2.0 * distance * core_radius * core_radius / (reach * reach)

  rise = (envelope_rise * wave + envelope * wave_rise) * core + envelope * wave * core_rise
  (@amplitude * envelope * wave * core, @amplitude * rise)
}

// The breeze makes two faint trains of waves that cross. The ball feels even these.
fn Surface.ruffle(self, spot: Spot) -> Water {
  first = 0.37 * spot.x + 0.97 * spot.y + 0.35 * @seconds
  second = -0.59 * spot.x + 1.32 * spot.y + 0.46 * @seconds
  size = @breeze * 0.0003
  (first_rise, second_rise) = (size * sine_rise(first), size * sine_rise(second))
  Water {
    height: size * (sine(first) + sine(second)),
    slope: Spot {
      x: 0.37 * first_rise - 0.59 * second_rise,
      y: 0.97 * first_rise + 1.32 * second_rise,
    },
  }
}

// Each frame needs a million or so sines, so this polynomial stands in for the real one.
fn sine(turns: F64) -> F64 {
  x = 1.0 - 2.0 * (turns - turns.floor())
  square = x * x
  x * (3.14 + square * (-5.137 + square * (2.43 - square * 0.433)))
}

// This is the polynomial's own derivative, so that the slopes are exactly those of the heights.
fn sine_rise(turns: F64) -> F64 {
  x = 1.0 - 2.0 * (turns - turns.floor())
  square = x * x
  -2.0 * (3.14 + square * (-3.0 * 5.137 + square * (5.0 * 2.43 - square * 7.0 * 0.433)))
}

// How many degrees the water rises in a direction.
pub fn Water.tilt(self, direction: Spot) -> F64 { @slope.dot(direction).atan().to_degrees() }
