// The picture of a hole. What never moves is painted once, into layers that each frame then stacks.
import browser
import ../layout { Layout }
import ../water { Surface }
import ./brush { Pen }
import ./camera { Camera }
import ./landscape
import ./light { Light }
import ./plants
import ./props
import ./willow
import ./shading { Grid, Shader }

pub type Scene {
  pub readonly camera: Camera,
  pub readonly light: Light,
  shader: Shader,
  water_pixels: ImageData,
  water: Pen,
  land: Pen,
  leaves: Pen,
}

pub fn Scene.new(camera: Camera, layout: Layout, light: Light) -> Scene {
  grid = Grid.covering(camera)
  water = brush.pen_of(document.create_element("canvas"))
  water.canvas.width = grid.columns
  water.canvas.height = grid.rows
  water.scale(F64(grid.columns) / camera.width, F64(grid.rows) / camera.height)
  draw_reflection(water, camera.mirrored(), layout, light)
  water_pixels = water.get_image_data(0, 0, grid.columns, grid.rows)

  land = new_layer(camera)
  landscape.draw_sky(land, camera, layout, light)
  landscape.draw_ground(land, camera, layout, light)
  draw_plants(land, camera, layout, light)
  for obstacle in layout.obstacles {
    if obstacle is :bough(x, _) { willow.draw_shade(land, camera, x) }
  }

  leaves = new_layer(camera)
  draw_boughs(leaves, camera, layout, light)

  shader = Shader(camera, layout, light, water_pixels.data.list())
  Scene { camera, light, shader, water_pixels, water, land, leaves }
}

fn draw_reflection(pen: Pen, mirrored: Camera, layout: Layout, light: Light) {
  landscape.draw_sky(pen, mirrored, layout, light)
  draw_plants(pen, mirrored, layout, light)
  draw_boughs(pen, mirrored, layout, light)

  // A wash of sky quiets the trees' reflections, which would otherwise hide the ripples.
  pen.fill_style = light.zenith.css(opacity: 0.62)
  pen.fill_rect(0, 0, mirrored.width, mirrored.height)
  for obstacle in layout.obstacles { props.draw_obstacle(pen, mirrored, light, obstacle) }
}

fn draw_plants(pen: Pen, camera: Camera, layout: Layout, light: Light) {
  plants.draw_woods(pen, camera, layout, light)
  for obstacle in reverse layout.obstacles {
    if obstacle is :bough(x, _) { willow.draw_tree(pen, camera, light, x) }
  }

  plants.draw_reeds(pen, camera, layout, light)
}

fn draw_boughs(pen: Pen, camera: Camera, layout: Layout, light: Light) {
  for obstacle in reverse layout.obstacles {
    if obstacle is :bough(x, clearance) { willow.draw_bough(pen, camera, light, x, clearance) }
  }
}

fn new_layer(camera: Camera) -> Pen {
  canvas = document.create_element("canvas")
  brush.fit(canvas, camera.width, camera.height)
  brush.pen_of(canvas)
}

pub fn Scene.draw_pond(self, pen: Pen, surface: Surface) {
  claim before Shader.shade(_, shaded, _) { identical(shaded, surface) }

  @water_pixels.data.update((edit pixels) => @shader.shade(surface, edit pixels))
  @water.put_image_data(@water_pixels, 0, 0)
  @stack(pen, @water)
  @stack(pen, @land)
}

pub fn Scene.draw_leaves(self, pen: Pen) { @stack(pen, @leaves) }

fn Scene.stack(self, pen: Pen, layer: Pen) {
  pen.draw_image(layer.canvas, 0, 0, @camera.width, @camera.height)
}
