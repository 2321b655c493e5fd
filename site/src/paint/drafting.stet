// Paints the wire that's being drawn, which is still flat.
import browser
import ../rules/draft { Draft }
import ./ink { Pen }
import ./shadows

pub fn paint(pen: Pen, current: Draft) {
  drawn = current.sketch
  pen.begin_path()
  ink.add_path(pen, drawn.shadow.points)
  shadows.stroke_softly(pen, 6.5)

  ink.line(pen, drawn.line.points, drawn.metal.shade(-24.0), 6.5)
  ink.line(pen, drawn.line.points, "white", 3.8)
}
