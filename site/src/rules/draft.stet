// A wire that's being drawn.
import ./sculpture { Sculpture }
import ./sketch { Sketch }
import ./space { Point }
import ./span { has_room }
import ./stroke { Stroke }

// A shorter stroke is taken for a stray tap.
pub const shortest_line = 14.0
pub const shortest_shadow = 5.0

pub type Step = drawing_line | awaiting_shadow | drawing_shadow

// If the sculpture has a wire with this number, the draft gives that one a new shadow.
pub data Draft {
  number: Int,
  sketch: Sketch,
  step: Step = :drawing_line,

  // Where the pen itself went as it drew the line, which also runs on to its hooks.
  trail: Stroke = Stroke(),
}

pub fn Draft.is_stray_tap(self) -> Bool {
  min(@trail.length(), @sketch.line.length()) < shortest_line
}

// Starts the line of a blank sketch at this point, or on a wire that's near it.
pub fn begin_line(edit drawn: Sketch, work: Sculpture, point: Point) {
  perch = work.perch_near(drawn.from, point)
  start = perch?.point else point
  drawn.line = if has_room(drawn.from, start) { Stroke.through([start]) } else { Stroke() }
  drawn.start_hook = perch?.hook
  drawn.likely_depth = span.any_depth.closest(drawn.from.to_local(work.middle(drawn.from)).z)
}

// Ends it in the same way. A line that runs out before it gets to a wire isn't hooked onto that.
pub fn end_line(edit drawn: Sketch, work: Sculpture, point: Point) {
  perch = work.perch_near(drawn.from, point)
  end = perch?.point else point
  if has_room(drawn.from, end) { drawn.line.end_at(end) }
  if not drawn.line.is_full() { drawn.end_hook = perch?.hook }
  drawn.likely_depth = drawn.start_hook?.depth else drawn.end_hook?.depth else drawn.likely_depth
}

pub fn Draft.draw_to(edit self, point: Point) {
  match @step {
    :drawing_line => {
      @trail.draw_to(point)
      if has_room(@sketch.from, point) { @sketch.line.draw_to(point) }
    }
    :awaiting_shadow => {}
    :drawing_shadow => @sketch.shadow.draw_to(point)
  }
}
