// Paints the marks on the ends of wires.
import browser
import vectors { vec2 }
import ../rules/scene { Scene }
import ../rules/space { Point }
import ./ink { Pen }

pub fn mark_loose(pen: Pen, shown: Scene) {
  points = shown.pieces().flat_map(piece => {
    hung = piece.wire.value
    hung.sketch.loose_ends().filter_map(end => shown.from.see(hung.place_at(end)))
  })

  for point in points {
    ink.ring(pen, point, 11.0, "white", 7.0)
    ink.ring(pen, point, 11.0, ink.loose_color, 4.0)
  }

  // Only one gets a tag, so that tags don't hide the sculpture.
  if points.first() is some(point) {
    label(pen, point, vec2(-44.0, 34.0), "loose", ink.loose_color)
  }
}

fn label(pen: Pen, point: Point, offset: Point, words: Str, color: Str) {
  ink.line(pen, [point + offset.normalize_or_zero() * 11.0, point + offset], color, 1.5)
  ink.tag(pen, point + offset, words, color)
}
