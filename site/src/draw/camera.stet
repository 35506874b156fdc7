// Where things are on the canvas. The camera looks level and its picture is shifted down, as an
// architect's is. So uprights stay upright, and a reflection is just a thing drawn at minus its
// height.
import ../layout { Layout, flag_height, green_radius }
import ../vector { Point, Spot, heading }

// `scale` is the number of pixels in a meter there.
pub data Pixel { x: F64, y: F64, scale: F64 }

pub data Camera {
  width: F64,
  height: F64,
  eye: Point,
  ahead: Spot,
  focal_length: F64 = 1.0,
  center_x: F64 = 0.0,
  horizon: F64 = 0.0,
  // This is -1 for drawing reflections.
  up: F64 = 1.0,
}

// These three are in pixels, and follow site/style.css, which names them at its top.

// An upright window that's no wider than this has the hole's title and lesson under the menu, and
// the picture leaves this much room for them all.
const narrow_width = 640.0
const stacked_hud_height = 185.0

// The row of buttons at the top of a low window ends just above this.
const menu_bottom = 42.0

// Frames a hole. A wide canvas sees it from the side, and a tall one from behind the tee.
pub fn Camera.framing(layout: Layout, width: F64, height: F64) -> Camera {
  wideness = ((width / height - 0.7) / 1.2).clamp(0.0, 1.0)
  ahead = heading(20.0 + 38.0 * wideness)
  length = layout.cup.x
  eye = (layout.middle() - ahead * (1.3 * length)).at_height((0.78 - 0.33 * wideness) * length)
  unfitted = Camera { width, height, eye, ahead }

  seen = landmarks(layout).map(point => unfitted.project(point))
  (left, right) = range_of(seen.map(pixel => pixel.x))
  (top, bottom) = range_of(seen.map(pixel => pixel.y))

  room = if width <= narrow_width and wideness < 1.0 {
    (height - stacked_hud_height).clamp(0.5 * height, 0.7 * height)
  } else {
    0.7 * height
  }

  // However short the canvas is, the flag stays below the menu.
  flag = unfitted.project(layout.cup.at_height(flag_height)).y
  below_menu = (0.97 * height - menu_bottom) / (bottom - flag)

  focal_length = min(0.96 * width / (right - left), min(room / (bottom - top), below_menu))
  spare = room - focal_length * (bottom - top)
  Camera {
    ..unfitted,
    focal_length,
    center_x: width / 2.0 - focal_length * (left + right) / 2.0,
    horizon: max(
      0.97 * height - spare * 0.4 - focal_length * bottom,
      menu_bottom - focal_length * flag,
    ),
  }
}

// The things that have to be in view.
fn landmarks(layout: Layout) -> List<Point> {
  List.filled_by(12, i => heading(F64(i) * 30.0)).flat_map(way => [
    (way * 1.8).at_height(0.0),
    (layout.cup + way * (green_radius + 0.6)).at_height(0.0),
    (layout.middle() + Spot { x: way.x * layout.cup.x * 0.42, y: way.y * 5.4 }).at_height(0.0),
  ])
}

fn range_of(numbers: [F64]) -> (F64, F64) { (numbers.min() else 0.0, numbers.max() else 1.0) }

pub fn Camera.mirrored(self) -> Camera { Camera { ..self, up: -1.0 } }
pub fn Camera.right(self) -> Spot { @ahead.turned_left() * -1.0 }
pub fn Camera.depth(self, spot: Spot) -> F64 { (spot - @eye.spot()).dot(@ahead) }

pub fn Camera.project(self, point: Point) -> Pixel {
  scale = @focal_length / max(@depth(point.spot()), 0.5)
  Pixel {
    x: @center_x + (point.spot() - @eye.spot()).dot(@right()) * scale,
    y: @horizon + (@eye.z - point.z * @up) * scale,
    scale,
  }
}

pub fn Camera.project_flat(self, spot: Spot) -> Pixel { @project(spot.at_height(0.0)) }

// The place at water level that's drawn at a pixel. One above the horizon gives a very distant
// place.
pub fn Camera.spot_under(self, x: F64, y: F64) -> Spot {
  scale = max(y - @horizon, 1.0) / @eye.z
  @eye.spot() + @ahead * (@focal_length / scale) + @right() * ((x - @center_x) / scale)
}
