// Short ways to draw the shapes that every picture uses.
import browser
import math { tau }
import random { Rng }
import ../vector { Spot, heading }
import ./camera { Camera, Pixel }

pub type Pen = CanvasRenderingContext2D

pub const gold = "#ffd35c"
pub const coral = "#ff7a66"
pub const mint = "#8df0b8"

// The pictures that are seen from the side have flat colors, whatever the hole's light.
pub const grass = "#4f9147"
pub const leaves = "#5c9c4c"
pub const wood = "#a87a4e"
pub const stone = "#7d807e"

// Sizes a canvas for a picture of this many CSS pixels, in which its pen then draws.
pub fn fit(canvas: HTMLCanvasElement, width: F64, height: F64) {
  density = min(window.device_pixel_ratio, 2.0)
  canvas.width = (width * density).round()
  canvas.height = (height * density).round()
  pen_of(canvas).scale(density, density)
}

pub fn size_of(canvas: HTMLCanvasElement) -> (F64, F64) {
  (F64(max(canvas.client_width, 1)), F64(max(canvas.client_height, 1)))
}

// Wipes a canvas and fits it to its place on the page. It returns the pen, the width and the
// height.
pub fn prepare(canvas: HTMLCanvasElement) -> (Pen, F64, F64) {
  (width, height) = size_of(canvas)
  fit(canvas, width, height)
  (pen_of(canvas), width, height)
}

pub fn pen_of(canvas: HTMLCanvasElement) -> Pen {
  pen = canvas.get_context("2d") else panic("the canvas has another kind of context")
  pen.line_cap = :round
  pen.line_join = :round
  pen
}

pub fn oval(pen: Pen, x: F64, y: F64, radius_x: F64, radius_y: F64, color: Str, turn: F64 = 0.0) {
  pen.begin_path()
  pen.ellipse(x, y, radius_x, radius_y, turn, 0, tau)
  pen.fill_style = color
  pen.fill()
}

pub fn dot(pen: Pen, x: F64, y: F64, radius: F64, color: Str) {
  oval(pen, x, y, radius, radius, color)
}

pub fn trace(pen: Pen, pixels: [Pixel]) {
  pen.begin_path()
  for pixel in pixels { pen.line_to(pixel.x, pixel.y) }
}

pub fn fill(pen: Pen, pixels: [Pixel], color: Str) {
  trace(pen, pixels)
  pen.fill_style = color
  pen.fill()
}

pub fn stroke(pen: Pen, pixels: [Pixel], width: F64, color: Str) {
  trace(pen, pixels)
  pen.line_width = width
  pen.stroke_style = color
  pen.stroke()
}

// The line is broken wherever a pixel is none.
pub fn stroke_with_gaps(pen: Pen, pixels: [Pixel?], width: F64, color: Str) {
  var run = List<Pixel>()
  for next in pixels {
    if next is some(pixel) {
      run.push(pixel)
    } else {
      stroke(pen, run, width, color)
      run.clear()
    }
  }

  stroke(pen, run, width, color)
}

// A level circle, as the camera sees it.
pub fn circle(camera: Camera, center: Spot, radius: F64, height: F64 = 0.0) -> List<Pixel> {
  List.filled_by(
    49,
    i => camera.project((center + heading(F64(i) * 7.5) * radius).at_height(height)),
  )
}

pub fn label(pen: Pen, text: Str, x: F64, y: F64, size: F64, color: Str) {
  pen.font = "700 {size}px system-ui, sans-serif"
  pen.text_align = :center
  pen.text_baseline = :middle
  pen.line_width = size / 4.0
  pen.stroke_style = "rgb(8 28 34 / 0.7)"
  pen.stroke_text(text, x, y)
  pen.fill_style = color
  pen.fill_text(text, x, y)
}

pub fn between(edit rng: Rng, low: F64, high: F64) -> F64 { low + rng.float() * (high - low) }
