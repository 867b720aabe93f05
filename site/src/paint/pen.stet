// The strokes that every drawing is made of.
import browser
import math { tau }
import ../rules/point { Point }

pub type Pen = CanvasRenderingContext2D

// Wipes a canvas, and returns a pen that draws on it sharply, in CSS pixels.
pub fn fresh_pen(canvas: HTMLCanvasElement, width: F64, height: F64) -> Pen? {
  ratio = window.device_pixel_ratio
  (across, down) =
    ((width * ratio).round().to_int_clamped(), (height * ratio).round().to_int_clamped())
  canvas.width = across
  canvas.height = down
  pen = try canvas.get_context("2d")
  pen.scale(ratio, ratio)
  pen.line_join = :round
  pen.line_cap = :round
  pen
}

pub fn trace_path(pen: Pen, points: [Point]) {
  pen.begin_path()
  for point in points { pen.line_to(point.x, point.y) }
}

pub fn stroke_line(pen: Pen, points: [Point], color: Str, width: F64) {
  trace_path(pen, points)
  pen.stroke_style = color
  pen.line_width = width
  pen.stroke()
}

pub fn fill_shape(pen: Pen, points: [Point], color: Str) {
  trace_path(pen, points)
  pen.fill_style = color
  pen.fill()
}

pub fn fill_box(pen: Pen, x: F64, y: F64, width: F64, height: F64, color: Str) {
  pen.fill_style = color
  pen.fill_rect(x, y, width, height)
}

pub fn fill_circle(pen: Pen, center: Point, radius: F64, color: Str) {
  pen.begin_path()
  pen.arc(center.x, center.y, radius, 0, tau)
  pen.fill_style = color
  pen.fill()
}

pub fn stroke_circle(pen: Pen, center: Point, radius: F64, color: Str, width: F64) {
  pen.begin_path()
  pen.arc(center.x, center.y, radius, 0, tau)
  pen.stroke_style = color
  pen.line_width = width
  pen.stroke()
}

pub fn at(x: F64, y: F64) -> Point { Point { x, y } }
