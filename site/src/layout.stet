// The lie of a hole: where the water, the green and the obstacles are. The tee is at (0, 0).
import ./vector { Point, Spot, heading }

// The ball is larger than life, so that it can be seen from across the pond.
pub const ball_radius = 0.1

pub const tee_height = 0.5
pub const tee_radius = 1.3
pub const green_radius = 2.8
pub const collar_width = 0.3
pub const ring_radius = 1.1
pub const cup_radius = 0.2
pub const flag_height = 2.0

// A willow's limb reaches over the pond from the left bank, and its leaves hang down from it.
pub const bough_height = 3.2
pub const bough_thickness = 0.6
pub const bough_tip = -3.6

pub const log_radius = 0.24

pub type Obstacle =
  | bough(x: F64, clearance: F64)
  | log(x: F64, right: F64, left: F64)
  | rock(center: Spot, radius: F64, height: F64)

pub type Ground = water | green | rough

// The green is a circle round the cup.
pub data Layout { cup: Spot, obstacles: List<Obstacle> = [] }

// A log floats with this much of it above the water.
pub const log_top = 0.42

pub fn Obstacle.name(self) -> Str {
  match self {
    :bough(..) => "branches"
    :log(..) => "log"
    :rock(..) => "rock"
  }
}

// `ball` is the ball's lowest point, as it is everywhere.
pub fn Obstacle.touches(self, ball: Point) -> Bool {
  middle = ball.z + ball_radius
  match self {
    :bough(x, clearance) => (ball.x - x).abs() <= bough_thickness / 2.0 + ball_radius
      and ball.y >= bough_tip
      and clearance <= middle + ball_radius
      and ball.z <= bough_height
    :log(x, right, left) => right <= ball.y <= left
      and (ball.x - x).hypot(middle - (log_top - log_radius)) <= log_radius + ball_radius
    :rock(center, radius, height) => {
      outward = ball.spot().distance_to(center) / (radius + ball_radius)
      outward.hypot(middle / (height + ball_radius)) <= 1.0
    }
  }
}

pub fn Layout.obstacle_at(self, ball: Point) -> Obstacle? {
  @obstacles.first_where(obstacle => obstacle.touches(ball))
}

// How high a ball at this place has to be to clear a rock or a log. It's none if the ball is beside
// it. Unlike `touches`, this leaves a ball no room under a log's curve, or against its ends.
fn Obstacle.top(self, spot: Spot) -> F64? {
  match self {
    :bough(..) => none
    :log(x, right, left) => {
      if not (right - ball_radius <= spot.y <= left + ball_radius) { return none }
      reach = log_radius + ball_radius
      log_top - reach + reach * (try arch((spot.x - x) / reach))
    }
    :rock(center, radius, height) => {
      outward = spot.distance_to(center) / (radius + ball_radius)
      (height + ball_radius) * (try arch(outward)) - ball_radius
    }
  }
}

// The height of a circle whose radius is 1, this far from its middle.
pub fn arch(outward: F64) -> F64? {
  if outward.abs() <= 1.0 { (1.0 - outward * outward).sqrt() } else { none }
}

// A rock or a log that a ball here is neither over nor beside.
pub fn Layout.solid_at(self, ball: Point) -> Obstacle? {
  @obstacles.first_where(obstacle => obstacle.top(ball.spot()) is some(top) and not (ball.z > top))
}

// This is what a shot's claim rules out. It differs from `solid_at` only for a height that's NaN.
pub spec fn Layout.is_in_solid(self, ball: Point) -> Bool {
  any obstacle in @obstacles { obstacle.top(ball.spot()) is some(top) and ball.z <= top }
}

// A ball that's clear is still clear once it has been lifted to the water's surface.
pub proof fn lifting_keeps_clear(layout: Layout, ball: Point, height: F64) {
  require layout.solid_at(ball) is none, not (ball.z - height > 0.0)
  claim not layout.is_in_solid(ball.spot().at_height(height))
}

// The way down its side from this place, in degrees to the left of straight ahead.
pub fn Obstacle.downhill(self, spot: Spot) -> F64 {
  match self {
    :bough(x, _) | :log(x, _, _) => if spot.x > x { 0.0 } else { 180.0 }
    :rock(center, _, _) => (spot - center).degrees()
  }
}

pub fn Layout.is_on_green(self, spot: Spot) -> Bool { spot.distance_to(@cup) <= green_radius }

// The tee and the green both jut out into the pond.
pub fn Layout.ground(self, spot: Spot) -> Ground {
  if @is_on_green(spot) { return :green }
  if spot.distance_to(@cup) <= green_radius + collar_width or spot.length() <= tee_radius {
    return :rough
  }

  outward = spot - @middle()
  squeezed = Spot { x: outward.x / @half_size().x, y: outward.y / @half_size().y }
  if squeezed.length() < @reach(squeezed.degrees()) { :water } else { :rough }
}

pub fn Layout.middle(self) -> Spot { Spot { x: @cup.x / 2.0 } }

fn Layout.half_size(self) -> Spot { Spot { x: @cup.x / 2.0, y: 5.6 } }

// The shore is a rounded square with a wobble, which is then stretched to the pond's size.
fn Layout.reach(self, degrees: F64) -> F64 {
  way = heading(degrees)
  square = (way.x.abs().powi(3) + way.y.abs().powi(3)).cbrt()
  wobble =
    0.035 * (5.0 * degrees.to_radians() + @cup.x).sin() + 0.02 * (9.0 * degrees.to_radians()).sin()
  1.0 / square + wobble * way.y.abs()
}

// The point of the shore that lies in this direction from the middle, before the stretch.
pub fn Layout.shore(self, degrees: F64) -> Spot {
  outward = heading(degrees) * @reach(degrees)
  @middle() + Spot { x: outward.x * @half_size().x, y: outward.y * @half_size().y }
}

pub fn Layout.is_open_water(self, spot: Spot) -> Bool {
  @ground(spot) == :water and @obstacle_at(spot.at_height(0.0)) is none
}
