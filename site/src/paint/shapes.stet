// Short ways to draw with a canvas's pen.
import browser
import math { tau }
import ../rules/vector { Vector }

pub fn circle(pen: CanvasRenderingContext2D, center: Vector, radius: F64) {
  oval(pen, center, radius, radius)
}

pub fn oval(pen: CanvasRenderingContext2D, center: Vector, across: F64, down: F64) {
  pen.begin_path()
  pen.ellipse(center.x, center.y, across, down, 0, 0, tau)
}

pub fn line(pen: CanvasRenderingContext2D, points: [Vector]) {
  pen.begin_path()
  for point in points { pen.line_to(point.x, point.y) }
}

pub fn box(pen: CanvasRenderingContext2D, center: Vector, width: F64, height: F64, corner: F64) {
  pen.begin_path()
  pen.round_rect(center.x - width / 2.0, center.y - height / 2.0, width, height, corner)
}

pub fn fill(pen: CanvasRenderingContext2D, color: Str) {
  pen.fill_style = color
  pen.fill()
}

pub fn stroke(pen: CanvasRenderingContext2D, color: Str, width: F64) {
  pen.stroke_style = color
  pen.line_width = width
  pen.stroke()
}

// `zoom` enlarges words on a small screen, where they'd be too small to read.
pub fn write(pen: CanvasRenderingContext2D, text: Str, center: Vector, color: Str, zoom: F64) {
  pen.font = font(zoom)
  pen.text_align = :center
  pen.text_baseline = :middle
  pen.fill_style = color
  pen.fill_text(text, center.x, center.y + 0.5)
}

// A few words on a pale tag, which can be read over anything.
pub fn label(pen: CanvasRenderingContext2D, text: Str, center: Vector, color: Str, zoom: F64) {
  pen.font = font(zoom)
  box(pen, center, pen.measure_text(text).width + 12.0 * zoom, 19.0 * zoom, 9.5 * zoom)
  fill(pen, "#fffaf0e6")
  write(pen, text, center, color, zoom)
}

fn font(zoom: F64) -> Text { "600 {13.0 * zoom}px system-ui, sans-serif" }
