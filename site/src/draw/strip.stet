// The whole shot from the side, as a strip above the close-up. Its heights are stretched.
import browser
import ../layout { Layout, green_radius, tee_height, tee_radius }
import ../obstacle { Obstacle, bough_thickness, log_radius, log_top }
import ../shot { Shot }
import ../vector { Point, Spot }
import ../water { Time }
import ./banks
import ./brush { Pen }
import ./camera { Pixel }

pub data Strip { layout: Layout, width: F64, height: F64 }

// The strip starts this many meters behind the tee.
const margin = 1.0

fn Strip.scale(self) -> F64 { @width / (@layout.cup.x + green_radius + 2.0 * margin) }

fn Strip.project(self, point: Point) -> Pixel {
  floor = @height - 22.0
  Pixel { x: (point.x + margin) * @scale(), y: floor - point.z * floor / 1.5, scale: @scale() }
}

pub fn Strip.draw(self, pen: Pen, shot: Shot, shown: Int, time: Time) {
  // It has every obstacle of the hole, and no other.
  claim if succeeds {
    every obstacle in @layout.obstacles {
      any Strip.draw_obstacle(_, _, drawn) returned _ { identical(drawn, obstacle) }
    }
  }

  claim before Strip.draw_obstacle(_, _, drawn) {
    any obstacle in @layout.obstacles { identical(drawn, obstacle) }
  }

  pen.fill_style = "#0b232a"
  pen.fill_rect(0, 0, @width, @height)
  @draw_ground(pen, shot)
  @draw_block(
    pen,
    Point { x: @layout.cup.x - 0.04, z: 1.0 },
    Point { x: @layout.cup.x + 0.04 },
    "white",
  )
  for obstacle in @layout.obstacles { @draw_obstacle(pen, obstacle) }

  path = List.filled_by(shot.path.size / 8 + 1, i => @project(shot.place_at(shot.start + i * 8)))
  brush.stroke(pen, path, 1.5, "rgb(255 255 255 / 0.7)")
  for index, contact in shot.contacts() {
    color = if index == shown { brush.gold } else { "#b7cfcc" }
    brush.label(pen, "{index + 1}", @project(contact.place).x, @height - 10.0, 11.0, color)
  }

  ball = @project(shot.place_at(time))
  brush.dot(pen, ball.x, ball.y - 3.0, 4.0, brush.gold)
}

// The ground is what lay under the ball, which may have gone wide of the green.
fn Strip.draw_ground(self, pen: Pen, shot: Shot) {
  @draw_block(pen, Point { x: -margin }, Point { x: 99.0, z: -1.0 }, "#17506f")
  @draw_block(
    pen,
    Point { x: -margin, z: tee_height },
    Point { x: tee_radius, z: -1.0 },
    brush.grass,
  )

  // A ball that has turned back is no guide to what lies ahead.
  var end = 1
  while end < shot.path.size and shot.path[end].x >= shot.path[end - 1].x { end += 1 }
  outward = shot.path[..end]
  floor = @project(Point {}).y
  pen.fill_style = brush.grass
  for bank in banks.across(@layout, @width, x => @spot_on(outward, x / @scale() - margin)) {
    pen.fill_rect(bank.left, floor, bank.width, @height - floor)
  }
}

// Where a path is at this distance from the tee. Past its end, it's taken to head for the cup.
fn Strip.spot_on(self, outward: [Point], x: F64) -> Spot {
  if outward.get(outward.partition_point(place => place.x < x)) is some(place) {
    return Spot { x, y: place.y }
  }

  end = outward[outward.size - 1]
  share = if x < @layout.cup.x { (x - end.x) / (@layout.cup.x - end.x) } else { 1.0 }
  Spot { x, y: end.y + (@layout.cup.y - end.y) * share }
}

// The ball may have gone round a rock, so those are faint.
fn Strip.draw_obstacle(self, pen: Pen, obstacle: Obstacle) {
  match obstacle {
    :bough(x, clearance) => {
      half = bough_thickness / 2.0
      @draw_block(
        pen,
        Point { x: x - half, z: 2.0 },
        Point { x: x + half, z: clearance },
        brush.leaves,
      )
    }
    :log(x, _, _) => {
      @draw_block(
        pen,
        Point { x: x - log_radius, z: log_top },
        Point { x: x + log_radius },
        brush.wood,
      )
    }
    :rock(center, radius, height) => {
      corner = Point { x: center.x - radius, z: height }
      @draw_block(pen, corner, Point { x: center.x + radius }, "rgb(200 200 190 / 0.2)")
    }
  }
}

fn Strip.draw_block(self, pen: Pen, top_left: Point, bottom_right: Point, color: Str) {
  (from, to) = (@project(top_left), @project(bottom_right))
  pen.fill_style = color
  pen.fill_rect(from.x, from.y, to.x - from.x, to.y - from.y)
}
