// The lie of a hole: where the water, the green and the obstacles are. The tee is at (0, 0).
import ./obstacle { Obstacle }
import ./vector { Point, Spot, heading }

// The ball is larger than life, so that it can be seen from across the pond.
pub const ball_radius = 0.1

pub const tee_height = 0.5
pub const tee_radius = 1.3
pub const green_radius = 2.8
pub const collar_width = 0.3
pub const ring_radius = 1.1
pub const cup_radius = 0.2
pub const flag_height = 2.0

pub type Ground = water | green | rough

// The green is a circle round the cup.
pub data Layout { cup: Spot, obstacles: List<Obstacle> = [] }

pub fn Layout.is_on_green(self, spot: Spot) -> Bool { spot.distance_to(@cup) <= green_radius }

// The tee and the green both jut out into the pond.
pub fn Layout.ground(self, spot: Spot) -> Ground {
  if @is_on_green(spot) { return :green }
  if spot.distance_to(@cup) <= green_radius + collar_width or spot.length() <= tee_radius {
    return :rough
  }

  outward = spot - @middle()
  squeezed = Spot { x: outward.x / @half_size().x, y: outward.y / @half_size().y }
  if squeezed.length() < @reach(squeezed.degrees()) { :water } else { :rough }
}

pub fn Layout.middle(self) -> Spot { Spot { x: @cup.x / 2.0 } }

fn Layout.half_size(self) -> Spot { Spot { x: @cup.x / 2.0, y: 5.6 } }

// The shore is a rounded square with a wobble, which is then stretched to the pond's size.
fn Layout.reach(self, degrees: F64) -> F64 {
  way = heading(degrees)
  square = (way.x.abs().powi(3) + way.y.abs().powi(3)).cbrt()
  wobble =
    0.035 * (5.0 * degrees.to_radians() + @cup.x).sin() + 0.02 * (9.0 * degrees.to_radians()).sin()
  1.0 / square + wobble * way.y.abs()
}

// The point of the shore that lies in this direction from the middle, before the stretch.
pub fn Layout.shore(self, degrees: F64) -> Spot {
  outward = heading(degrees) * @reach(degrees)
  @middle() + Spot { x: outward.x * @half_size().x, y: outward.y * @half_size().y }
}

pub fn Layout.is_open_water(self, spot: Spot) -> Bool {
  @ground(spot) == :water and @obstacle_at(spot.at_height(0.0)) is none
}

pub fn Layout.obstacle_at(self, ball: Point) -> Obstacle? {
  @obstacles.first_where(obstacle => obstacle.touches(ball))
}

// The solid, which is a rock or a log, that a ball here is neither over nor beside.
pub fn Layout.solid_at(self, ball: Point) -> Obstacle? {
  @obstacles.first_where(
    obstacle => obstacle.clearing_height(ball.spot()) is some(top) and not (ball.z > top)
  )
}

// This is what a shot's claim rules out. It differs from `solid_at` only for a height that's NaN.
pub spec fn Layout.is_in_solid(self, ball: Point) -> Bool {
  any obstacle in @obstacles {
    obstacle.clearing_height(ball.spot()) is some(top) and ball.z <= top
  }
}

// A ball that's clear is still clear once it has been lifted to the water's surface.
pub proof fn lifting_keeps_clear(layout: Layout, ball: Point, height: F64) {
  require layout.solid_at(ball) is none, not (ball.z - height > 0.0)
  claim not layout.is_in_solid(ball.spot().at_height(height))
}
