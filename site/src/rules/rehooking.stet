// What becomes of a wire's hooks when a wire that it hangs on is removed, is corrected, or opens
// with another shape. An end that can't stay hooked either comes loose, and so keeps its place, or
// is freed, as if it had never been hooked.
import ./perches
import ./sculpture { Piece, Sculpture, has, holds, holds_both }
import ./sketch { End, Hook, Sketch }
import ./space { Point }
import ./span { is_afloat }
import ./viewpoint { Viewpoint }
import ./wire { Wire }

// What becomes of a later wire, now that the one with this number has gone.
pub fn after_removal(piece: Piece, number: Int) -> Piece {
  claim only_came_loose(piece, result, number)
  claim result.wire.sketch.can_float() == piece.wire.sketch.can_float()

  drawn = piece.wire.sketch
  if not drawn.hangs_on(number) { return piece }
  (start, end) = (loose_if_on(drawn.start_hook, number), loose_if_on(drawn.end_hook, number))
  Piece { number: piece.number, wire: Frozen.of(piece.wire.on_hooks(start, end)) }
}

fn loose_if_on(held: Hook?, number: Int) -> Hook? {
  hook = try held
  if hook.number == number { hook.loosened() } else { hook }
}

// The ends that hung on the wire with this number are loose, and nothing else has changed.
pub spec fn only_came_loose(before: Piece, after: Piece, number: Int) -> Bool {
  (was, now) = (before.wire.sketch, after.wire.sketch)
  is_drawn_alike(before, after)
    and has_shape_of(before, after)
    and (was.hangs_on(number) or identical(after, before))
    and every end: End {
      if was.hook_at(end) is some(hook) and hook.number == number {
        now.hook_at(end) == Hook { number: none, depth: hook.depth }
      } else {
        now.hook_at(end) == was.hook_at(end)
      }
    }
}

// What becomes of a later wire, now that the earlier ones may have changed.
pub fn after_correction(piece: Piece, earlier: Sculpture) -> Piece {
  proved require piece.wire.sketch.can_float()
  claim result.wire.sketch.can_float() and holds_both(earlier.pieces, result.wire.sketch)
  claim stayed_slid_or_came_loose(piece, result, earlier.pieces)
  claim if holds_both(earlier.pieces, piece.wire.sketch) { identical(result, piece) }

  drawn = piece.wire.sketch
  start_hook = hooked_or_loose(earlier, drawn.from, drawn.point_at(:start), drawn.start_hook)
  end_hook = hooked_or_loose(earlier, drawn.from, drawn.point_at(:end), drawn.end_hook)
  if start_hook == drawn.start_hook and end_hook == drawn.end_hook { return piece }
  hung = if piece.wire.is_held_as_by(start_hook, end_hook) {
    piece.wire.on_hooks(start_hook, end_hook)
  } else {
    Wire(Sketch { ..drawn, start_hook, end_hook })
  }

  Piece { number: piece.number, wire: Frozen.of(hung) }
}

// An end that's still on its wire stays put. Any other is on the same wire at a new depth, or is
// loose where it was. The wire keeps its shape unless an end has slid.
pub spec fn stayed_slid_or_came_loose(before: Piece, after: Piece, earlier: [Piece]) -> Bool {
  (was, now) = (before.wire.sketch, after.wire.sketch)
  has_slid = any end: End { now.hook_at(end)?.depth != was.hook_at(end)?.depth }
  is_drawn_alike(before, after) and (has_slid or has_shape_of(before, after)) and every end: End {
    if was.hook_at(end) is some(hook) and not holds(earlier, was.from, was.point_at(end), hook) {
      now.hook_at(end)?.number == hook.number
        or now.hook_at(end) == Hook { number: none, depth: hook.depth }
    } else {
      now.hook_at(end) == was.hook_at(end)
    }
  }
}

// It has the same number, metal, strokes, viewpoint and sun.
spec fn is_drawn_alike(before: Piece, after: Piece) -> Bool {
  now = after.wire.sketch
  after.number == before.number and identical(now, Sketch {
    ..before.wire.sketch,
    start_hook: now.start_hook,
    end_hook: now.end_hook,
  })
}

pub spec fn has_shape_of(before: Piece, after: Piece) -> Bool {
  identical(after.wire.places, before.wire.places)
    and identical(after.wire.guesses, before.wire.guesses)
}

// A saved hook may be off its wire, if it was written by hand or if that wire used to be matched
// another way. It then slides onto the wire, or else its end is freed.
pub fn on_opening(drawn: Sketch, earlier: Sculpture) -> Sketch {
  require drawn.line.size() >= 2
  claim identical(result, Sketch {
    ..drawn,
    start_hook: result.start_hook,
    end_hook: result.end_hook,
  })

  // So a hook never stops a saved wire from being added, and one that holds is left alone.
  claim every number: Int {
    if drawn.can_float() and not earlier.is_full() and not has(earlier.pieces, number) {
      earlier.can_add(number, result)
    }
  }

  claim every number: Int {
    if earlier.can_add(number, drawn) { identical(result, drawn) }
  }

  Sketch {
    ..drawn,
    start_hook: hooked_or_free(earlier, drawn.from, drawn.point_at(:start), drawn.start_hook),
    end_hook: hooked_or_free(earlier, drawn.from, drawn.point_at(:end), drawn.end_hook),
  }
}

// An end stays put if it's on its wire, and otherwise slides along its line of sight to the spot on
// that wire that's nearest its depth. If there's no such spot, it's left with no hook.
fn hooked_or_free(earlier: Sculpture, from: Viewpoint, point: Point, wanted: Hook?) -> Hook? {
  claim holds(earlier.pieces, from, point, result)
  claim if holds(earlier.pieces, from, point, wanted) { identical(result, wanted) }
  claim if result is some(hook) {
    identical(result, wanted) or is_afloat(from.place(point, hook.depth))
  }

  claim if result is some(hook) { hook.number == wanted?.number }

  if holds(earlier.pieces, from, point, wanted) { return wanted }
  hook = try wanted
  holder = try earlier.piece(try hook.number)
  perches.on_wire(holder, from, point)
    .map(perch => perch.hook)
    .sorted_by(other => (other.depth - hook.depth).abs())
    .first_where(other => perches.can_take(earlier, from, point, other))
}

// The same, except that an end which has no spot to slide to comes loose.
fn hooked_or_loose(earlier: Sculpture, from: Viewpoint, point: Point, wanted: Hook?) -> Hook? {
  hook = try wanted
  hooked_or_free(earlier, from, point, hook) else hook.loosened()
}
