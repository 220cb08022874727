// Whole shapes, each drawn by one call.
import browser
import math { tau }
import ./geometry { Point, Rect }

pub type Pen = CanvasRenderingContext2D

pub fn fill_box(pen: Pen, box: Rect, color: Str, radius: F64 = 0.0) {
  pen.fill_style = color
  trace_box(pen, box, radius)
  pen.fill()
}

pub fn outline_box(pen: Pen, box: Rect, color: Str, width: F64, radius: F64 = 0.0) {
  trace_box(pen, box, radius)
  stroke(pen, color, width)
}

// Keeps what's drawn next inside the box, until the pen is restored.
pub fn clip_to(pen: Pen, box: Rect) {
  trace_box(pen, box, 0.0)
  pen.clip()
}

fn trace_box(pen: Pen, box: Rect, radius: F64) {
  pen.begin_path()
  pen.round_rect(box.x, box.y, box.width, box.height, radius)
}

pub fn disc(pen: Pen, at: Point, radius: F64, color: Str) { oval(pen, at, radius, radius, color) }

pub fn oval(pen: Pen, at: Point, x_radius: F64, y_radius: F64, color: Str, turn: F64 = 0.0) {
  pen.fill_style = color
  pen.begin_path()
  pen.ellipse(at.x, at.y, x_radius, y_radius, turn, 0, tau)
  pen.fill()
}

pub fn ring(pen: Pen, at: Point, radius: F64, color: Str, width: F64) {
  pen.begin_path()
  pen.arc(at.x, at.y, radius, 0, tau)
  stroke(pen, color, width)
}

pub fn line(pen: Pen, points: [Point], color: Str, width: F64) {
  pen.begin_path()
  for point in points { pen.line_to(point.x, point.y) }
  stroke(pen, color, width)
}

fn stroke(pen: Pen, color: Str, width: F64) {
  pen.stroke_style = color
  pen.line_width = width
  pen.stroke()
}

// The text is centered on the point.
pub fn write(pen: Pen, text: Str, at: Point, size: F64, color: Str, style: Str = "bold") {
  pen.font = "{style} {size}px system-ui, sans-serif"
  pen.text_align = :center
  pen.text_baseline = :middle
  pen.fill_style = color
  pen.fill_text(text, at.x, at.y + size * 0.05)
}

// Draws with the origin moved to a point, and the x axis turned by an angle.
pub fn placed(pen: Pen, at: Point, turn: F64, draw: fn()) {
  pen.save()
  pen.translate(at.x, at.y)
  pen.rotate(turn)
  draw()
  pen.restore()
}

pub fn faded(pen: Pen, opacity: F64, draw: fn()) {
  pen.save()
  pen.global_alpha = pen.global_alpha * opacity
  draw()
  pen.restore()
}

// These two keep a drawing's many coordinates short.
pub fn xy(x: F64, y: F64) -> Point { Point { x, y } }

pub fn rect(x: F64, y: F64, width: F64, height: F64) -> Rect { Rect { x, y, width, height } }
