// Colors the pond a pixel at a time, from the same surface that the ball meets.
import ../layout { Layout }
import ../water { Surface, Water }
import ./camera { Camera }
import ./light { Color, Light }

// The water is shaded at about this many points, and then stretched over the canvas.
const point_count = 210_000.0

// A row's water lies between these two columns.
data Span { from: Int, to: Int }

pub data Grid { columns: Int, rows: Int }

// Waves are foreshortened, so the rows are closer together than the columns.
pub fn Grid.covering(camera: Camera) -> Grid {
  step = max((camera.width * camera.height / point_count).sqrt(), 1.0)
  Grid {
    columns: (camera.width / step / 1.15).to_int_clamped(1, 4000),
    rows: (camera.height / step * 1.15).to_int_clamped(1, 4000),
  }
}

pub type Shader {
  pub readonly grid: Grid,
  camera: Camera,
  light: Light,
  spans: List<Span>,
  // This is what flat water would reflect, with four bytes for each point of the grid.
  reflection: List<u8>,
}

pub fn Shader.new(
  camera: Camera,
  layout: Layout,
  light: Light,
  take reflection: List<u8>,
) -> Shader {
  grid = Grid.covering(camera)
  Shader { grid, camera, light, spans: water_spans(grid, camera, layout), reflection }
}

// Each span has a margin, which the bank is drawn over.
fn water_spans(grid: Grid, camera: Camera, layout: Layout) -> List<Span> {
  var spans = List.filled(grid.rows, Span { from: grid.columns, to: 0 })
  for step in 0..1440 {
    pixel = camera.project_flat(layout.shore(F64(step) / 4.0))
    column = (pixel.x / camera.width * F64(grid.columns)).to_int_clamped(0, grid.columns)
    row = (pixel.y / camera.height * F64(grid.rows)).to_int_clamped(0, grid.rows)
    for edit span in spans[max(row - 4, 0)..min(row + 5, grid.rows)] {
      span.from = min(span.from, max(column - 4, 0))
      span.to = max(span.to, min(column + 4, grid.columns))
    }
  }

  spans
}

pub fn Shader.shade(self, surface: Surface, edit pixels: [u8]) {
  column_width = @camera.width / F64(@grid.columns)
  for row, span in @spans {
    y = (F64(row) + 0.5) * @camera.height / F64(@grid.rows)
    first = @camera.spot_under(column_width / 2.0, y)
    step = @camera.spot_under(column_width * 1.5, y) - first

    // Water reflects more at a glancing view, so the far side is brighter.
    sheen = 0.98 - 1.1 * @camera.eye.z / @camera.depth(first)
    for column in span.from..span.to {
      color = @color(surface.at(first + step * F64(column)), column, row, max(sheen, 0.3))
      at = (row * @grid.columns + column) * 4
      pixels[at] = to_byte(color.r)
      pixels[at + 1] = to_byte(color.g)
      pixels[at + 2] = to_byte(color.b)
      pixels[at + 3] = 255
    }
  }
}

// A face that leans toward the camera shows the depths, and one that leans away shows more sky. The
// sun is off to the right, so waves that cross the view are lit too.
fn Shader.color(self, water: Water, column: Int, row: Int, sheen: F64) -> Color {
  away = water.slope.x * @camera.ahead.x + water.slope.y * @camera.ahead.y
  across = water.slope.x * @camera.ahead.y - water.slope.y * @camera.ahead.x
  facing_sun = -0.75 * away - 0.65 * across

  mirrored = @reflected(F64(column) + 9.0 * eased(across), F64(row) + 16.0 * eased(away))
  color = @light.deep.mix(mirrored, (sheen + 0.42 * eased(facing_sun * 0.6)).clamp(0.05, 1.0))
  glint = ((facing_sun - 0.006) * 5.0).clamp(0.0, 0.7)
  color.mix(@light.sun, glint * (0.55 + glint))
}

// Maps a slope to between -1 and 1, so that the faintest shows and the steepest stays in bounds.
fn eased(slope: F64) -> F64 { slope / (slope.abs() + 0.025) }

fn Shader.reflected(self, x: F64, y: F64) -> Color {
  at = (
    y.to_int_clamped(0, @grid.rows - 1) * @grid.columns + x.to_int_clamped(0, @grid.columns - 1)
  ) * 4
  Color { r: F64(@reflection[at]), g: F64(@reflection[at + 1]), b: F64(@reflection[at + 2]) }
}

fn to_byte(part: F64) -> u8 { u8(part.to_int_clamped(0, 255)) }
