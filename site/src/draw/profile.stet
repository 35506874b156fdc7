// The whole shot from the side, as a strip above the close-up. Its heights are stretched.
import browser
import ../layout { Layout, Obstacle, bough_thickness, green_radius, log_radius, log_top }
import ../shot { Shot }
import ../vector { Point }
import ../water { Time }
import ./brush { Pen }
import ./camera { Pixel }

pub data Strip { layout: Layout, width: F64, height: F64 }

fn Strip.project(self, point: Point) -> Pixel {
  scale = @width / (@layout.cup.x + green_radius + 2.0)
  floor = @height - 22.0
  Pixel { x: (point.x + 1.0) * scale, y: floor - point.z * floor / 1.5, scale }
}

pub fn Strip.draw(self, pen: Pen, shot: Shot, shown: Int, time: Time) {
  pen.fill_style = "#0b232a"
  pen.fill_rect(0, 0, @width, @height)
  @draw_block(pen, Point { x: -1.0 }, Point { x: 99.0, z: -1.0 }, "#17506f")
  @draw_block(pen, Point { x: -1.0, z: 0.5 }, Point { x: 1.0, z: -1.0 }, "#4f9147")
  @draw_block(pen, Point { x: @layout.cup.x - green_radius }, Point { x: 99.0, z: -1.0 }, "#4f9147")
  @draw_block(
    pen,
    Point { x: @layout.cup.x - 0.04, z: 1.0 },
    Point { x: @layout.cup.x + 0.04 },
    "white",
  )
  for obstacle in @layout.obstacles { @draw_obstacle(pen, obstacle) }

  path = List.filled_by(shot.path.size / 8 + 1, i => @project(shot.place_at(shot.start + i * 8)))
  brush.stroke(pen, path, 1.5, "rgb(255 255 255 / 0.7)")
  for index, contact in shot.contacts() {
    color = if index == shown { brush.gold } else { "#b7cfcc" }
    brush.label(pen, "{index + 1}", @project(contact.place).x, @height - 10.0, 11.0, color)
  }

  ball = @project(shot.place_at(time))
  brush.dot(pen, ball.x, ball.y - 3.0, 4.0, brush.gold)
}

// The ball may have gone round a rock, so those are faint.
fn Strip.draw_obstacle(self, pen: Pen, obstacle: Obstacle) {
  match obstacle {
    :bough(x, clearance) => {
      half = bough_thickness / 2.0
      @draw_block(
        pen,
        Point { x: x - half, z: 2.0 },
        Point { x: x + half, z: clearance },
        "#5c9c4c",
      )
    }
    :log(x, _, _) => {
      @draw_block(
        pen,
        Point { x: x - log_radius, z: log_top },
        Point { x: x + log_radius },
        "#a87a4e",
      )
    }
    :rock(center, radius, height) => {
      corner = Point { x: center.x - radius, z: height }
      @draw_block(pen, corner, Point { x: center.x + radius }, "rgb(200 200 190 / 0.2)")
    }
  }
}

fn Strip.draw_block(self, pen: Pen, top_left: Point, bottom_right: Point, color: Str) {
  (from, to) = (@project(top_left), @project(bottom_right))
  pen.fill_style = color
  pen.fill_rect(from.x, from.y, to.x - from.x, to.y - from.y)
}
