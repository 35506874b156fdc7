// The space that an obstacle fills.
import ../layout { Obstacle, arch, bough_height, bough_thickness, bough_tip, log_radius, log_top }
import ../vector { Spot }

pub data Span { bottom: F64, top: F64 }

// A rock stands on the bed of the pond, which no picture reaches.
const pond_bed = -2.0

// The heights that the obstacle fills at a place on the map.
pub fn span_at(obstacle: Obstacle, spot: Spot) -> Span? {
  match obstacle {
    :bough(x, clearance) => {
      if (spot.x - x).abs() > bough_thickness / 2.0 or spot.y < bough_tip { return none }
      Span { bottom: clearance, top: bough_height }
    }
    :log(x, right, left) => {
      if not (right <= spot.y <= left) { return none }
      half = log_radius * (try arch((spot.x - x) / log_radius))
      Span { bottom: log_top - log_radius - half, top: log_top - log_radius + half }
    }
    :rock(center, radius, height) => Span {
      bottom: pond_bed,
      top: height * (try arch(spot.distance_to(center) / radius)),
    }
  }
}
