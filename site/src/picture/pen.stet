// What every picture needs from its canvas.
import browser
import math { tau }
import ./geometry { Extent, Point }

pub type Pen = CanvasRenderingContext2D

const small_font = "12px system-ui, sans-serif"

pub fn extent_of(canvas: HTMLCanvasElement) -> Extent {
  Extent { width: F64(canvas.client_width), height: F64(canvas.client_height) }
}

// Wipes a canvas, and returns a pen that measures in CSS pixels and draws sharply on any screen.
pub fn fresh_pen(canvas: HTMLCanvasElement) -> Pen? {
  sized_pen(canvas, extent_of(canvas), min(window.device_pixel_ratio, 2.0))
}

// The canvas gets `ratio` pixels for each unit of `size`.
pub fn sized_pen(canvas: HTMLCanvasElement, size: Extent, ratio: F64) -> Pen? {
  (width, height) =
    ((size.width * ratio).to_int_clamped(1), (size.height * ratio).to_int_clamped(1))
  if canvas.width != width { canvas.width = width }
  if canvas.height != height { canvas.height = height }
  pen = try canvas.get_context("2d")
  pen.reset()
  pen.scale(ratio, ratio)
  pen.text_baseline = :middle
  pen.line_join = :round
  pen.font = small_font
  pen
}

fn trace_path(pen: Pen, points: [Point]) {
  pen.begin_path()
  for point in points { pen.line_to(point.x, point.y) }
}

pub fn shape(pen: Pen, points: [Point], color: Str) {
  trace_path(pen, points)
  pen.fill_style = color
  pen.fill()
}

pub fn line(pen: Pen, points: [Point], color: Str, width: F64 = 1.0) {
  trace_path(pen, points)
  pen.stroke_style = color
  pen.line_width = width
  pen.stroke()
}

pub fn disc(pen: Pen, center: Point, radius: F64, color: Str) {
  pen.begin_path()
  pen.arc(center.x, center.y, radius, 0, tau)
  pen.fill_style = color
  pen.fill()
}

pub fn write(
  pen: Pen,
  text: Str,
  at: Point,
  color: Str,
  align: CanvasTextAlign = :left,
  max_width: F64? = none,
) {
  pen.text_align = align
  pen.fill_style = color
  pen.fill_text(text, at.x, at.y, max_width: max_width)
}
