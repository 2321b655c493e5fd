// A wire that's being drawn.
import ./sketch { Sketch }
import ./space { Point }

// A shorter stroke is taken for a stray tap.
pub const shortest_line = 14.0
pub const shortest_shadow = 5.0

pub type Step = drawing_line | awaiting_shadow | drawing_shadow

pub data Draft { sketch: Sketch, step: Step = :drawing_line }

pub fn Draft.draw_to(edit self, point: Point) {
  match @step {
    :drawing_line => @sketch.line.draw_to(point)
    :awaiting_shadow => {}
    :drawing_shadow => @sketch.shadow.draw_to(point)
  }
}
