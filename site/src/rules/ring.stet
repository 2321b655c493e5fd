// A ring is a wire whose two ends are one point, its joint. It's matched as an open wire first, and
// its ends are then bent to meet.
import ./space { eased }
import ./span { Span }
import ./viewpoint { Depth }

// From one point to the next, a bend adds up to this share of the joint's depth, if it has the
// room.
const bend_slope = 0.005

// At its steepest, an eased bend is this many times as steep as a straight one.
const ease_steepness = 1.5

// Whether the point `at` is a quarter of the way round from the joint, or more.
pub fn is_far_from_joint(at: Int, size: Int) -> Bool { 4 * min(at, size - 1 - at) >= size - 1 }

// The depths of a ring, given those of the open wire and those that each point may take.
pub fn closed(open: [Depth], spans: [Span]) -> List<Depth> {
  require open.size >= 2, spans.size == open.size

  last = open.size - 1
  joint = spans[0].closest((open[0] + open[last]) / 2.0)
  List.filled_by(open.size, at => {
    if at == 0 or at == last { return joint }
    if is_far_from_joint(at, open.size) { return spans[at].closest(open[at]) }

    (links, end) = if at < last - at { (at, 0) } else { (last - at, last) }
    spans[at].closest(open[at] + shift(joint - open[end], joint, links, last))
  })
}

// How much deeper a point goes, this many links from an end that goes deeper by `gap`.
fn shift(gap: F64, joint: Depth, links: Int, ring_links: Int) -> F64 {
  length = min(ease_steepness * gap.abs() / (bend_slope * joint), F64(ring_links) / 4.0)
  if F64(links) < length { gap * (1.0 - eased(F64(links) / length)) } else { 0.0 }
}
