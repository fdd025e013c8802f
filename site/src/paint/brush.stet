// A few simple shapes, and what every part of the scene needs to know in order to be painted.
import browser
import math { tau }
import ../rules/sun { Tick, slant_at, slant_scale, ticks_per_second }
import ./camera { Camera }
import ./color { Light }

pub type Pen = CanvasRenderingContext2D

const serif = "Georgia, 'Iowan Old Style', 'Liberation Serif', serif"

// Frames fall between ticks, so whatever moves is painted `lag` of a tick behind where it is.
pub data Frame { pen: Pen, camera: Camera, light: Light, tick: Tick, lag: F64 }

pub fn Frame.seconds(self) -> F64 { (F64(@tick) - @lag) / F64(ticks_per_second) }

// How far downwind a line to the sun runs for each meter that it climbs.
pub fn Frame.lean(self) -> F64 { F64(slant_at(@tick)) / F64(slant_scale) }

// Gives the canvas a pixel for each of the screen's, and returns a pen that measures in CSS pixels.
pub fn prepare(canvas: HTMLCanvasElement) -> Pen? {
  ratio = min(window.device_pixel_ratio, 2.0)
  width = (F64(canvas.client_width) * ratio).round().to_int_clamped(0, 16_384)
  height = (F64(canvas.client_height) * ratio).round().to_int_clamped(0, 16_384)
  if width == 0 or height == 0 { return none }
  if canvas.width != width { canvas.width = width }
  if canvas.height != height { canvas.height = height }
  pen = try canvas.get_context("2d")
  pen.set_transform(ratio, 0, 0, ratio, 0, 0)
  pen.line_cap = :round
  pen.line_join = :round
  pen
}

// From here on, the pen measures in the world's meters.
pub fn aim(pen: Pen, camera: Camera) {
  pen.scale(camera.pixels_per_meter, camera.pixels_per_meter)
  pen.translate(-camera.left, camera.top)
}

// A number from 0 to 1 that looks random, but is the same on every frame.
pub fn scatter(index: Int, salt: Int) -> F64 {
  ((F64(index) * 12.9898 + F64(salt) * 78.233).sin() * 43_758.5453).floor_mod(1.0)
}

pub fn oval(pen: Pen, color: Str, x: F64, y: F64, half_width: F64, half_height: F64) {
  pen.fill_style = color
  pen.begin_path()
  pen.ellipse(x, y, half_width, half_height, 0, 0, tau)
  pen.fill()
}

pub fn disc(pen: Pen, color: Str, x: F64, y: F64, radius: F64) {
  oval(pen, color, x, y, radius, radius)
}

pub fn box(pen: Pen, color: Str, x: F64, y: F64, width: F64, height: F64, rounding: F64 = 0.0) {
  pen.fill_style = color
  pen.begin_path()
  pen.round_rect(x, y, width, height, rounding)
  pen.fill()
}

pub fn outline(pen: Pen, points: [(F64, F64)]) {
  pen.begin_path()
  for (x, y) in points { pen.line_to(x, y) }
}

pub fn polygon(pen: Pen, color: Str, points: [(F64, F64)]) {
  pen.fill_style = color
  outline(pen, points)
  pen.fill()
}

pub fn line(pen: Pen, color: Str, width: F64, points: [(F64, F64)]) {
  pen.stroke_style = color
  pen.line_width = width
  outline(pen, points)
  pen.stroke()
}

// From here on, text has this style and size, and is placed by its middle.
pub fn set_centered_font(pen: Pen, style: Str) {
  pen.font = "{style} {serif}"
  pen.text_align = :center
  pen.text_baseline = :middle
}

pub fn fade(pen: Pen, top: F64, top_color: Str, bottom: F64, bottom_color: Str) -> CanvasGradient {
  gradient = pen.create_linear_gradient(0, top, 0, bottom)
  gradient.add_color_stop(0, top_color)
  gradient.add_color_stop(1, bottom_color)
  gradient
}
