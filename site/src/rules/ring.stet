// A ring is a wire whose two ends are one point, its joint. It's matched as an open wire first, and
// its ends are then bent to meet.
import ./sketch { is_loop }
import ./space { Point, eased }
import ./span { Span }
import ./stroke { Stroke }
import ./viewpoint { Depth }

// A line closes if it ends this near its start, having been at least this far from it.
const closing_range = 14.0
const least_width = 30.0

// The line carried on to its start, if ending it at this point makes it a ring.
pub fn closed_line(line: Stroke, end: Point) -> Stroke? {
  start = try line.points.first()
  is_near = (end - start).length() <= closing_range
  if not (is_near and line.points.any(point => (point - start).length() >= least_width)) {
    return none
  }

  // It may run out before it gets there.
  var carried = line
  carried.end_at(start)
  if is_loop(carried) { carried } else { none }
}

// From one point to the next, a bend adds up to this share of the joint's depth, if it has the
// room.
const bend_slope = 0.002

// At its steepest, an eased bend is this many times as steep as a straight one.
const ease_steepness = 1.5

// Whether the point `at` is a quarter of the way round from the joint, or more.
fn is_far_from_joint(at: Int, size: Int) -> Bool { 4 * min(at, size - 1 - at) >= size - 1 }

// The depths of a ring, given those of the open wire and those that each point may take.
pub fn closed_depths(open: [Depth], spans: [Span]) -> List<Depth> {
  require open.size >= 2, spans.size == open.size
  claim result.size == open.size and identical(result[0], result[result.size - 1])
  claim identical(result[0], spans[0].closest((open[0] + open[open.size - 1]) / 2.0))
  claim every at in 0..open.size - 1 { spans[at].has(result[at]) }
  claim every at, depth in open {
    if is_far_from_joint(at, open.size) and spans[at].has(depth) { identical(result[at], depth) }
  }

  last = open.size - 1
  joint = spans[0].closest((open[0] + open[last]) / 2.0)
  List.filled_by(open.size, at => {
    if at == 0 or at == last { return joint }
    if is_far_from_joint(at, open.size) { return spans[at].closest(open[at]) }

    (links, end) = if at < last - at { (at, 0) } else { (last - at, last) }
    spans[at].closest(open[at] + shift(joint - open[end], joint, links, last))
  })
}

// How much deeper a point goes, this many links from an end that goes deeper by `gap`.
fn shift(gap: F64, joint: Depth, links: Int, ring_links: Int) -> F64 {
  length = min(ease_steepness * gap.abs() / (bend_slope * joint), F64(ring_links) / 4.0)
  if F64(links) < length { gap * (1.0 - eased(F64(links) / length)) } else { 0.0 }
}
