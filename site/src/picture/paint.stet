// Small drawing helpers. Everything is drawn in the field's own units, from its top left corner.
import browser
import math { tau }
import vectors { Vec2, vec2 }
import ../rules/geometry { Point }
import ../rules/grid

pub type Pen = CanvasRenderingContext2D
pub type Vector = Vec2<F64>

// The picture shows a strip of meadow outside the fence.
pub const margin = 12.0
pub const field_width = F64(grid.width)
pub const field_height = F64(grid.height)
pub const width = field_width + 2.0 * margin
pub const height = field_height + 2.0 * margin

pub fn at(point: Point) -> Vector { vec2(F64(point.x), F64(point.y)) }

pub fn nearest_point(spot: Vector) -> Point {
  Point(spot.x.to_int_clamped(0, grid.width - 1), spot.y.to_int_clamped(0, grid.height - 1))
}

pub fn toward(angle: F64) -> Vector { vec2(angle.cos(), angle.sin()) }

pub fn across(direction: Vector) -> Vector { vec2(-direction.y, direction.x) }

// A number from 0 to 1 that looks random, but is the same in every frame.
pub fn scatter(index: Int, salt: Int) -> F64 {
  ((F64(index) * 12.9898 + F64(salt) * 78.233).sin() * 43758.5453).floor_mod(1.0)
}

// A point somewhere in the picture, chosen in the same way.
pub fn anywhere(index: Int, salt: Int) -> Vector {
  vec2(scatter(index, salt) * width, scatter(index, salt + 100) * height) - margin
}

// How many of the field's units this many pixels take up, at the size that the canvas is shown.
pub fn screen_pixels(pen: Pen, pixels: F64) -> F64 {
  pixels * width / F64(max(pen.canvas.client_width, 1))
}

pub fn clear(pen: Pen) { pen.clear_rect(-margin, -margin, width, height) }

pub fn cover(pen: Pen, color: Str) {
  pen.fill_style = color
  pen.fill_rect(-margin, -margin, width, height)
}

pub fn trace_path(pen: Pen, points: [Vector]) {
  pen.begin_path()
  for point in points { pen.line_to(point.x, point.y) }
}

pub fn polygon(pen: Pen, corners: [Vector], color: Str) {
  trace_path(pen, corners)
  pen.fill_style = color
  pen.fill()
}

// Draws along the path that was traced last.
pub fn stroke(pen: Pen, thickness: F64, color: Str) {
  pen.line_width = thickness
  pen.stroke_style = color
  pen.stroke()
}

pub fn line(pen: Pen, points: [Vector], thickness: F64, color: Str) {
  trace_path(pen, points)
  stroke(pen, thickness, color)
}

pub fn disc(pen: Pen, center: Vector, radius: F64, color: Str) {
  pen.begin_path()
  pen.arc(center.x, center.y, radius, 0, tau)
  pen.fill_style = color
  pen.fill()
}

// A color that fades out away from a center. `rgb` is three numbers, such as "255 200 0".
pub fn fade(pen: Pen, center: Vector, radius: F64, rgb: Str, opacity: F64) -> CanvasGradient {
  gradient = pen.create_radial_gradient(center.x, center.y, 0, center.x, center.y, radius)
  gradient.add_color_stop(0, "rgb({rgb} / {opacity.to_fixed(2)})")
  gradient.add_color_stop(1, "rgb({rgb} / 0)")
  gradient
}

pub fn glow(pen: Pen, center: Vector, radius: F64, rgb: Str, opacity: F64) {
  pen.fill_style = fade(pen, center, radius, rgb, opacity)
  pen.fill_rect(center.x - radius, center.y - radius, 2.0 * radius, 2.0 * radius)
}

// Sizes a canvas for the whole picture, and returns a pen that draws on it in the field's units.
pub fn fit(canvas: HTMLCanvasElement, pixels_wide: F64) -> Pen? {
  canvas.width = pixels_wide.round().to_int_clamped(1, 4096)
  canvas.height = (pixels_wide * height / width).round().to_int_clamped(1, 4096)
  pen = try canvas.get_context("2d")
  pen.scale(F64(canvas.width) / width, F64(canvas.height) / height)
  pen.translate(margin, margin)
  pen.line_cap = :round
  pen.line_join = :round
  pen
}

// Makes a picture that's off the screen, to be laid over the main one with `overlay`.
pub fn layer(pixels_wide: F64) -> Pen? { fit(document.create_element("canvas"), pixels_wide) }

pub fn overlay(pen: Pen, source: Pen) {
  pen.draw_image(source.canvas, -margin, -margin, width, height)
}
