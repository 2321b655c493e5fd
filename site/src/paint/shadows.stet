// Paints the shadow that the sculpture really casts, under the sun as it is now.
import browser
import ../rules/scene { Scene }
import ./ink { Pen }
import ./stretch { points_of, stretches }
import ./wires { width_at }

pub fn paint(pen: Pen, shown: Scene) {
  parts = shown.pieces().flat_map(piece => {
    cast = piece.wire.places.map(place => shown.light.shadow_of(place))
    stretches(shown.from, cast, piece.wire.guesses)
  })

  if parts.is_empty() { return }
  width = width_at(parts.sum(part => part.middle().scale) / F64(parts.size))
  for part in parts.filter(it => it.is_guess) {
    ink.dotted_line(pen, points_of(part.dots), "rgb(120 50 130 / 0.45)", width, width * 1.7)
  }

  // The rest is one path, since a shadow is no darker where it crosses another.
  pen.begin_path()
  for part in parts.filter(it => not it.is_guess) { ink.add_path(pen, points_of(part.dots)) }
  stroke_softly(pen, width)
}

// Not every browser's canvas can blur, so this piles up faint strokes.
pub fn stroke_softly(pen: Pen, width: F64) {
  for (spread, opacity) in [(1.9, 0.04), (1.6, 0.07), (1.3, 0.12), (1.0, 0.2), (0.7, 0.24)] {
    ink.stroke_path(pen, "rgb(52 58 122 / {opacity})", width * spread)
  }
}
