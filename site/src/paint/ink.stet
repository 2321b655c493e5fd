// The few marks that everything on the front canvas is made of.
import browser
import math { tau }
import ../rules/space { Point }

pub type Pen = CanvasRenderingContext2D

pub const night = "#232a55"
pub const guess_color = "#c2187a"
pub const patch_color = "#0b8a6b"
pub const loose_color = "#0a58e0"

pub fn add_path(pen: Pen, points: [Point]) {
  for at, point in points {
    if at == 0 { pen.move_to(point.x, point.y) } else { pen.line_to(point.x, point.y) }
  }
}

pub fn stroke_path(pen: Pen, color: Str, width: F64) {
  pen.stroke_style = color
  pen.line_width = width
  pen.stroke()
}

pub fn line(pen: Pen, points: [Point], color: Str, width: F64) {
  pen.begin_path()
  add_path(pen, points)
  stroke_path(pen, color, width)
}

pub fn dotted_line(pen: Pen, points: [Point], color: Str, width: F64, spacing: F64) {
  pen.set_line_dash([0.01, spacing])
  line(pen, points, color, width)
  pen.set_line_dash(List<F64>())
}

pub fn disc(pen: Pen, center: Point, radius: F64, color: Str) {
  pen.begin_path()
  pen.arc(center.x, center.y, radius, 0, tau)
  pen.fill_style = color
  pen.fill()
}

pub fn ring(pen: Pen, center: Point, radius: F64, color: Str, width: F64) {
  pen.begin_path()
  pen.arc(center.x, center.y, radius, 0, tau)
  stroke_path(pen, color, width)
}

// A few words on a rounded tag. They're the same size in any window, so that they can be read.
pub fn tag(pen: Pen, center: Point, words: Str, color: Str) {
  zoom = window.device_pixel_ratio / pen.get_transform().a
  pen.save()
  pen.translate(center.x, center.y)
  pen.scale(zoom, zoom)
  pen.font = "600 13px system-ui, sans-serif"
  width = pen.measure_text(words).width + 18.0
  pen.begin_path()
  pen.round_rect(-width / 2.0, -11, width, 22, 11)
  pen.fill_style = color
  pen.fill()
  pen.fill_style = "white"
  pen.text_align = :center
  pen.fill_text(words, 0, 4.5)
  pen.restore()
}
