// Places and directions, in meters. x runs from the tee toward the green, y runs to the player's
// left, and z is the height above still water.

// A place or a direction on the map, with no height.
pub data Spot { x: F64 = 0.0, y: F64 = 0.0 }
pub Spot is vector

pub data Point { x: F64 = 0.0, y: F64 = 0.0, z: F64 = 0.0 }
pub Point is vector

// The direction that is this many degrees to the left of straight ahead.
pub fn heading(degrees: F64) -> Spot {
  Spot { x: degrees.to_radians().cos(), y: degrees.to_radians().sin() }
}

pub fn Spot.length(self) -> F64 { (@x * @x + @y * @y).sqrt() }
pub fn Spot.distance_to(self, other: Spot) -> F64 { (other - self).length() }
pub fn Spot.dot(self, other: Spot) -> F64 { @x * other.x + @y * other.y }
pub fn Spot.degrees(self) -> F64 { @y.atan2(@x).to_degrees() }
pub fn Spot.turned_left(self) -> Spot { Spot { x: -@y, y: @x } }
pub fn Spot.at_height(self, z: F64) -> Point { Point { x: @x, y: @y, z } }

pub fn Point.spot(self) -> Spot { Spot { x: @x, y: @y } }
pub fn Point.length(self) -> F64 { (@x * @x + @y * @y + @z * @z).sqrt() }

// How many degrees this direction points above the horizontal.
pub fn Point.climb(self) -> F64 { @z.atan2(@spot().length()).to_degrees() }

// A velocity, from its speed and the degrees that it points to the left and upward.
pub fn velocity(speed: F64, left: F64, up: F64) -> Point {
  (heading(left) * up.to_radians().cos()).at_height(up.to_radians().sin()) * speed
}

expect velocity(10.0, 90.0, 30.0).z.is_near(5.0, 1e-9)
expect velocity(10.0, 20.0, -30.0).climb().is_near(-30.0, 1e-9)
expect velocity(10.0, 20.0, -30.0).spot().degrees().is_near(20.0, 1e-9)
