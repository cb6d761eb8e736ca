// Short ways to draw with vectors.
import browser
import math { tau }
import ../rules/vector { Vector }

pub type Pen = CanvasRenderingContext2D

pub const chalk = "#fff6e0"
pub const gold = "#ffc247"
pub const ink = "#221a2c"
pub const warning_red = "#ff4636"

// Gives a canvas one pixel for each of the screen's, and returns its size in CSS pixels.
pub fn prepare(pen: Pen) -> Vector {
  canvas = pen.canvas
  size = Vector(F64(canvas.client_width), F64(canvas.client_height))
  density = min(window.device_pixel_ratio, 2.0)
  width = (size.x * density).to_int_clamped(1, 8192)
  height = (size.y * density).to_int_clamped(1, 8192)
  if canvas.width != width { canvas.width = width }
  if canvas.height != height { canvas.height = height }
  pen.set_transform(density, 0, 0, density, 0, 0)
  pen.clear_rect(0, 0, size.x, size.y)
  pen.line_cap = :round
  pen.line_join = :round
  size
}

pub fn trace_path(pen: Pen, points: [Vector]) {
  pen.begin_path()
  for point in points { pen.line_to(point.x, point.y) }
}

pub fn fill(pen: Pen, corners: [Vector], color: Str) {
  trace_path(pen, corners)
  pen.fill_style = color
  pen.fill()
}

pub fn line(pen: Pen, points: [Vector], color: Str, width: F64) {
  trace_path(pen, points)
  stroke(pen, color, width)
}

pub fn border(pen: Pen, corners: [Vector], color: Str, width: F64) {
  trace_path(pen, corners)
  pen.close_path()
  stroke(pen, color, width)
}

pub fn stroke(pen: Pen, color: Str, width: F64) {
  pen.stroke_style = color
  pen.line_width = width
  pen.stroke()
}

pub fn box(pen: Pen, x: F64, y: F64, width: F64, height: F64, color: Str) {
  pen.fill_style = color
  pen.fill_rect(x, y, width, height)
}

pub fn disc(pen: Pen, center: Vector, radius: F64, color: Str) {
  pen.begin_path()
  pen.arc(center.x, center.y, radius, 0, tau)
  pen.fill_style = color
  pen.fill()
}

pub fn glow(pen: Pen, center: Vector, radius: F64, strength: F64) {
  light = pen.create_radial_gradient(center.x, center.y, 0, center.x, center.y, radius)
  light.add_color_stop(0, "rgb(255 200 120 / {strength})")
  light.add_color_stop(0.35, "rgb(255 170 90 / {strength * 0.4})")
  light.add_color_stop(1, "rgb(255 150 70 / 0)")
  pen.fill_style = light
  pen.fill_rect(center.x - radius, center.y - radius, 2.0 * radius, 2.0 * radius)
}

// Browsers won't set type that's a fraction of a unit high, so this scales down a larger size.
pub fn write(pen: Pen, words: Str, center: Vector, height: F64, color: Str) {
  pen.save()
  pen.translate(center.x, center.y)
  pen.scale(height / 20.0, height / 20.0)
  pen.font = "bold 20px 'Trebuchet MS', Arial, sans-serif"
  pen.text_align = :center
  pen.text_baseline = :middle
  pen.fill_style = color
  pen.fill_text(words, 0, 1)
  pen.restore()
}

// A number from 0 to 1 that looks random, but is the same in every frame.
pub fn noise(first: Int, second: Int = 0) -> F64 {
  ((F64(first) * 12.9898 + F64(second) * 78.233).sin() * 43758.5453).floor_mod(1.0)
}
