// The things in a ball's way, and their shapes. A rock or a log is a solid, and branches aren't,
// since a knocked ball falls through them.
//
// There are three things to ask of a shape:
// - `span_at` is what the obstacle itself fills. Pictures use it.
// - `touches` is whether a ball hits it, so it allows for the ball's size. It decides a knock.
// - `clearing_height` is how high a ball has to be to lie over a solid. It keeps a knocked ball
//   out, so it's stricter than `touches`: it leaves no room under a log's curve, or against its
//   ends.
//
// A ball's place is its lowest point, here and everywhere.
import ./layout { ball_radius }
import ./vector { Point, Spot }

// A willow's limb reaches over the pond from the left bank, and its leaves hang down from it.
pub const bough_height = 3.2
pub const bough_thickness = 0.6
pub const bough_tip = -3.6

// A log floats, with `log_top` of it above the water.
pub const log_radius = 0.24
pub const log_top = 0.42
const log_axis = log_top - log_radius

// A rock stands on the bed of the pond, which no picture reaches.
const pond_bed = -2.0

// Branches are a block that hangs down to `clearance`, a log is a cylinder that lies across the
// pond, and a rock is a dome.
pub type Obstacle =
  | bough(x: F64, clearance: F64)
  | log(x: F64, right: F64, left: F64)
  | rock(center: Spot, radius: F64, height: F64)

pub fn Obstacle.name(self) -> Str {
  match self {
    :bough(..) => "branches"
    :log(..) => "log"
    :rock(..) => "rock"
  }
}

pub data Span { bottom: F64, top: F64 }

// The heights that it fills at a place on the map.
pub fn Obstacle.span_at(self, spot: Spot) -> Span? {
  match self {
    :bough(x, clearance) => {
      if (spot.x - x).abs() > bough_thickness / 2.0 or spot.y < bough_tip { return none }
      Span { bottom: clearance, top: bough_height }
    }
    :log(..) => {
      top = try @solid_top(spot, 0.0)
      Span { bottom: 2.0 * log_axis - top, top }
    }
    :rock(..) => Span { bottom: pond_bed, top: try @solid_top(spot, 0.0) }
  }
}

pub fn Obstacle.touches(self, ball: Point) -> Bool {
  middle = ball.z + ball_radius
  match self {
    :bough(x, clearance) => (ball.x - x).abs() <= bough_thickness / 2.0 + ball_radius
      and ball.y >= bough_tip
      and clearance <= middle + ball_radius
      and ball.z <= bough_height
    :log(x, right, left) =>
      right <= ball.y <= left and (ball.x - x).hypot(middle - log_axis) <= log_radius + ball_radius
    :rock(center, radius, height) => {
      outward = ball.spot().distance_to(center) / (radius + ball_radius)
      outward.hypot(middle / (height + ball_radius)) <= 1.0
    }
  }
}

// This is none if a ball at this place is beside it, or it isn't a solid.
pub fn Obstacle.clearing_height(self, spot: Spot) -> F64? { @solid_top(spot, ball_radius) }

// The height at which a ball whose radius is `margin` would rest on a solid. With no margin, that's
// the solid's own top.
fn Obstacle.solid_top(self, spot: Spot, margin: F64) -> F64? {
  match self {
    :bough(..) => none
    :log(x, right, left) => {
      if not (right - margin <= spot.y <= left + margin) { return none }
      reach = log_radius + margin
      log_top - reach + reach * (try arch((spot.x - x) / reach))
    }
    :rock(center, radius, height) => {
      outward = spot.distance_to(center) / (radius + margin)
      (height + margin) * (try arch(outward)) - margin
    }
  }
}

// The height of a circle whose radius is 1, this far from its middle.
fn arch(outward: F64) -> F64? {
  if outward.abs() <= 1.0 { (1.0 - outward * outward).sqrt() } else { none }
}

// The way down its side from this place, in degrees to the left of straight ahead.
pub fn Obstacle.downhill(self, spot: Spot) -> F64 {
  match self {
    :bough(x, _) | :log(x, _, _) => if spot.x > x { 0.0 } else { 180.0 }
    :rock(center, _, _) => (spot - center).degrees()
  }
}
