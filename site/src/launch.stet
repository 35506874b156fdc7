// What the player sets before a swing.
import ./vector { Point, velocity }

// Degrees are kept in tenths, and so are meters a second, so that a launch can be repeated exactly.
pub const widest_aim = 150
pub const highest_loft = 160
pub const least_speed = 100
pub const most_speed = 200
pub const least_spin = 1000
pub const most_spin = 5000

// Aim is to the right of straight ahead, as it is on a slider.
pub type Aim = Int where -widest_aim <= it <= widest_aim
pub type Loft = Int where 0 <= it <= highest_loft
pub type Speed = Int where least_speed <= it <= most_speed
pub type Spin = Int where least_spin <= it <= most_spin

pub data Launch { aim: Aim = 0, loft: Loft = 20, speed: Speed = 125, spin: Spin = 3000 }

pub fn Launch.motion(self) -> Point {
  velocity(F64(@speed) / 10.0, F64(-@aim) / 10.0, F64(@loft) / 10.0)
}

pub fn Launch.nudged(self, aim: Int, loft: Int) -> Launch {
  Launch {
    ..self,
    aim: (@aim + aim).clamp(-widest_aim, widest_aim),
    loft: (@loft + loft).clamp(0, highest_loft),
  }
}
