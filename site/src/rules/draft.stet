// What the pencil is working on: a new line, a shadow that's being redrawn, or a touch-up.
import ./perches
import ./ring
import ./sculpture { Piece, Sculpture }
import ./sketch { End, Sketch }
import ./space { Point }
import ./span { has_room }
import ./stroke { Stroke }
import ./viewpoint { Depth, Viewpoint }

// A shorter stroke is taken for a stray tap.
pub const shortest_line = 14.0
pub const shortest_shadow = 5.0

pub type Kind = new_line | redrawn_shadow | touch_up

// A trail is where the pen itself has gone, since a line also runs on to its hooks. A patch is a
// stroke that touches up a shadow.
pub type Step =
  | drawing_line(trail: Stroke)
  | awaiting_shadow
  | drawing_shadow
  | awaiting_patch
  | drawing_patch(patch: Stroke)

table has_step(kind: Kind, step: Step) -> Bool {
  :new_line                    | :drawing_line(_)                     => true
  :new_line or :redrawn_shadow | :awaiting_shadow or :drawing_shadow  => true
  :touch_up                    | :awaiting_patch or :drawing_patch(_) => true
  _                            | _                                    => false
}

// `number` names the wire that the draft changes, or that a new line will become.
pub data Draft { kind: Kind, number: Int, sketch: Sketch, step: Step } where has_step(kind, step)

pub fn redrawn_shadow_of(piece: Piece, work: Sculpture) -> Draft {
  drawn = Sketch { ..for_new_shadow(piece, work), shadow: Stroke() }
  Draft { kind: :redrawn_shadow, number: piece.number, sketch: drawn, step: :awaiting_shadow }
}

// This is none if the wire has no shadow.
pub fn touch_up_of(piece: Piece, work: Sculpture) -> Draft? {
  if piece.wire.sketch.shadow.size() == 0 { return none }
  drawn = for_new_shadow(piece, work)
  Draft { kind: :touch_up, number: piece.number, sketch: drawn, step: :awaiting_patch }
}

// What's left of a draft once the sculpture has changed. Only a touch-up goes on, and only if its
// wire is still there to be seen from the same spot, under the same sun.
pub fn Draft.carried_to(self, work: Sculpture) -> Draft? {
  if @kind != :touch_up { return none }
  fresh = try touch_up_of(try work.piece(@number), work)
  (was, now) = (@sketch, fresh.sketch)
  if now.line == was.line and now.from == was.from and now.light == was.light {
    fresh
  } else {
    none
  }
}

pub fn is_stray_tap(line: Stroke, trail: Stroke) -> Bool {
  min(trail.length(), line.length()) < shortest_line
}

// Starts the line of a blank sketch at this point, or on a wire that's near it.
pub fn begin_line(edit drawn: Sketch, work: Sculpture, point: Point) {
  perch = perches.best_near(work, drawn.from, point)
  start = perch?.point else point
  drawn.line = if has_room(drawn.from, start) { Stroke.through([start]) } else { Stroke() }
  drawn.start_hook = perch?.hook
  drawn.likely_depth = middle_depth(work, drawn.from)
}

fn middle_depth(work: Sculpture, from: Viewpoint) -> Depth {
  span.any_depth.closest(from.to_local(work.middle(from)).z)
}

// Ends it in the same way, unless it closes into a ring.
pub fn end_line(edit drawn: Sketch, work: Sculpture, point: Point) {
  require not drawn.is_ring

  // Only a line that has been 30 from its start, and ends within 14 of it, becomes a ring.
  claim if drawn.is_ring {
    (old drawn).line.points.first() is some(start)
      and (point - start).length() <= 14.0
      and any drawn_point in (old drawn).line.points { (drawn_point - start).length() >= 30.0 }
  }

  if ring.closed_line(drawn.line, point) is some(line) {
    drawn = Sketch { ..drawn, line, is_ring: true }
  } else {
    end_open_line(edit drawn, work, point)
  }

  drawn.likely_depth = drawn.start_hook?.depth else drawn.end_hook?.depth else drawn.likely_depth
}

// A line that runs out before it gets to a wire isn't hooked onto that.
fn end_open_line(edit drawn: Sketch, work: Sculpture, point: Point) {
  perch = perches.best_near(work, drawn.from, point)
  end = perch?.point else point
  if has_room(drawn.from, end) { drawn.line.end_at(end) }
  if not drawn.line.is_full() { drawn.end_hook = perch?.hook }
}

// The sketch of the wire with this number, as if that end had never been hooked.
pub fn unhooked(take drawn: Sketch, end: End, work: Sculpture, number: Int) -> Sketch {
  claim identical(result, Sketch {
    ..old drawn,
    start_hook: if end == :start { none } else { old drawn.start_hook },
    end_hook: if end == :end { none } else { old drawn.end_hook },
    likely_depth: result.likely_depth,
  })

  if end == :start { drawn.start_hook = none } else { drawn.end_hook = none }
  other_depth = drawn.start_hook?.depth else drawn.end_hook?.depth
  drawn.likely_depth = other_depth else middle_depth(work.before(number), drawn.from)
  drawn
}

// A shadow that's redrawn or touched up frees its wire's loose ends, and lifts an old wire's
// tether.
pub fn for_new_shadow(piece: Piece, work: Sculpture) -> Sketch {
  claim result.is_ring == piece.wire.sketch.is_ring

  var drawn = Sketch { ..piece.wire.sketch, is_always_tethered: false }
  for end in piece.wire.sketch.loose_ends() { drawn = unhooked(drawn, end, work, piece.number) }
  drawn
}

pub fn Draft.draw_to(edit self, point: Point) {
  match edit @step {
    :drawing_line(trail) => {
      trail.draw_to(point)
      if has_room(@sketch.from, point) { @sketch.line.draw_to(point) }
    }
    :awaiting_shadow | :awaiting_patch => {}
    :drawing_patch(patch) => patch.draw_to(point)
    :drawing_shadow => @sketch.shadow.draw_to(point)
  }
}
