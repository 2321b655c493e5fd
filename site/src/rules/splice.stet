// Touching up a shadow: a stroke takes the place of a part of it.
import ./space { Point }
import ./stroke { Stroke, on_grid }

// An end of the stroke meets the shadow if it's this close.
const meeting_range = 18.0

// The way between two spots turns back if it's over this many times as long as a straight line. A
// wobble or a square corner isn't, and half a circle is.
const turning_back = 1.5

// A part is short if it's at most this many times as long as the stroke.
const short_multiple = 2.0

// A part that isn't short has to be this much shorter than the one between the closest spots. One
// that saves less is the same spike, met a little way up its sides.
const least_saving = 72.0

// A stroke can reach across a gap between a ring's tips that's this much longer than itself, since
// each of its ends may be out by the meeting range.
const extra_reach = 2.0 * meeting_range

// Lengths that differ by less than this are a tie, which goes to what was drawn first.
const rounding = 1e-6

pub type Refusal = meets_nothing | too_long

// Where an end of the stroke could meet the shadow.
data Spot {
  point: Point,

  // It's on the link that follows this point of the shadow, and this far from the shadow's start.
  link: Int,
  along: F64,

  // How far the stroke's end is from the spot, and how far it's beyond a tip of the shadow. That's
  // negative beyond the start.
  gap: F64,
  past_tip: F64,
}

// An end that's beyond a tip counts as further out than the tip, so a stroke there lengthens it.
fn Spot.is_no_later_than(self, other: Spot) -> Bool {
  @along + @past_tip <= other.along + other.past_tip + rounding
}

// The closest spot on each link that's in range. A lone point counts as a link.
fn spots_near(shadow: Stroke, end: Point) -> List<Spot> {
  points = shadow.points
  if points.is_empty() { return [] }
  var spots = List<Spot>(), walked = 0.0
  for link in 0..max(points.size - 1, 1) {
    (start, finish) = (points[link], points[min(link + 1, points.size - 1)])
    (beside, length) = (space.share_beside(start, finish, end), (finish - start).length())
    share = beside.clamp(0.0, 1.0)
    is_past_tip = (link == 0 and beside < 0.0) or (link == points.size - 2 and beside > 1.0)
    point = start.mix(finish, share)
    gap = (point - end).length()
    if gap <= meeting_range {
      past_tip = if is_past_tip { length * (beside - share) } else { 0.0 }
      spots.push(Spot { point, link, along: walked + length * share, gap, past_tip })
    }

    walked += length
  }

  spots
}

// Where an end meets each strand of the shadow that's in range, the closest first.
fn meetings(shadow: Stroke, end: Point) -> List<Spot> {
  var found = List<Spot>(), rest = spots_near(shadow, end)
  while not rest.is_empty() {
    var best = rest[0]
    for spot in rest {
      if spot.gap < best.gap - rounding { best = spot }
    }

    rest.retain(spot => not share_strand(spot, best))
    found.push(best)
  }

  found
}

fn distance_along(one: Spot, other: Spot) -> F64 { (one.along - other.along).abs() }

fn share_strand(one: Spot, other: Spot) -> Bool {
  distance_along(one, other) <= turning_back * (one.point - other.point).length() + rounding
}

// What a stroke replaces, from where its first end meets the shadow to where its last does.
data Part { first: Spot, last: Spot, length: F64, is_across_joint: Bool = false }

fn between(first: Spot, last: Spot) -> Part {
  Part { first, last, length: distance_along(first, last) }
}

// How far the stroke's ends are from it, together.
fn Part.gap(self) -> F64 { @first.gap + @last.gap }

// The part that a stroke replaces, given where each of its ends meets the shadow, the closest
// first.
fn part_for(shadow: Stroke, patch: Stroke, firsts: [Spot], lasts: [Spot], is_ring: Bool) -> Part {
  require not firsts.is_empty(), not lasts.is_empty()

  // It's the part between the closest spots, if that's short.
  short = short_multiple * patch.length() + rounding
  closest = between(firsts[0], lasts[0])
  if closest.length <= short { return closest }

  // Other parts lie along a strand that's in range of both ends, or across a ring's joint.
  pairs = firsts.flat_map(first => lasts.map(last => between(first, last)))
  along_strands = pairs.filter(part => part.length <= max(short, closest.length - least_saving))
  across_joint = if is_ring { ways_across_joint(shadow, patch, pairs) } else { [] }

  // The closest short one wins, since the shortest may be on a strand that the stroke only crosses.
  // One that would carry the joint far away is left out here.
  nearby = if passes_joint(shadow, patch) { along_strands + across_joint } else { along_strands }
  if nearby.filter(part => part.length <= short).min_by(part => part.gap()) is some(best) {
    return best
  }

  // Otherwise the shortest of all wins, or the closer of two that are as short.
  ([closest] + along_strands + across_joint).min_by(part => (part.length, part.gap()))
    else panic("the closest is one of them")
}

// The other way round between each pair of spots. It includes any gap between the shadow's tips, so
// there's none if the stroke can't reach across that.
fn ways_across_joint(shadow: Stroke, patch: Stroke, pairs: [Part]) -> List<Part> {
  opening = (shadow.points[shadow.size() - 1] - shadow.points[0]).length()
  if opening > patch.length() + extra_reach { return [] }
  round = shadow.length() + opening
  pairs.map(part => Part { ..part, length: round - part.length, is_across_joint: true })
}

// A ring's shadow starts under its joint.
fn passes_joint(shadow: Stroke, patch: Stroke) -> Bool {
  patch.points.any(point => (point - shadow.points[0]).length() <= meeting_range)
}

// Which ends of a stroke meet the shadow, and where.
type Contact = both(Part) | first(Spot) | last(Spot) | neither

fn contact(shadow: Stroke, patch: Stroke, is_ring: Bool) -> Contact {
  (some(start), some(end)) = (patch.points.first(), patch.points.last()) else return :neither
  (firsts, lasts) = (meetings(shadow, start), meetings(shadow, end))
  match (firsts.first(), lasts.first()) {
    (some(_), some(_)) => :both(part_for(shadow, patch, firsts, lasts, is_ring))
    (some(spot), none) => :first(spot)
    (none, some(spot)) => :last(spot)
    (none, none) => :neither
  }
}

// Where the stroke would join the shadow if the pen were lifted now.
pub fn joins(shadow: Stroke, patch: Stroke, is_ring: Bool) -> List<Point> {
  match contact(shadow, patch, is_ring) {
    :both(part) => [part.first.point, part.last.point]
    :first(spot) | :last(spot) => [spot.point]
    :neither => []
  }
}

// Fails with a Refusal if the stroke can't be used.
pub fn touched_up(shadow: Stroke, patch: Stroke, is_ring: Bool = false) -> Stroke {
  // The pen ran out, so the stroke was longer still, and didn't end where it seems to.
  if patch.is_full() { fail Refusal.too_long }
  match contact(shadow, patch, is_ring) {
    :both(part) => replaced(shadow, part, patch.points)
    :first(spot) => branched(shadow, spot, patch.points)
    :last(spot) => branched(shadow, spot, patch.points.reversed())
    :neither => fail Refusal.meets_nothing
  }
}

fn replaced(shadow: Stroke, part: Part, patch: [Point]) -> Stroke {
  // The path leads from the earlier spot to the later.
  (early, late, path) = if part.first.is_no_later_than(part.last) {
    (part.first, part.last, copy patch)
  } else {
    (part.last, part.first, patch.reversed())
  }

  if not part.is_across_joint {
    return joined([up_to(shadow, early), path, on_from(shadow, late)])
  }

  // The matching needs a ring's shadow to start under its joint, so the path is cut there.
  (start, indexes) = (shadow.points[0], List.filled_by(path.size, at => at))
  cut = indexes.min_by(at => (path[at] - start).length()) else panic("a stroke has a point")
  rest =
    [on_grid(early.point)] + shadow.points[early.link + 1..late.link + 1] + [on_grid(late.point)]
  joined([path[..cut + 1].reversed(), rest, path[cut..].reversed()])
}

// The branch leads away from the spot, in place of the shorter side of the shadow.
fn branched(shadow: Stroke, spot: Spot, branch: [Point]) -> Stroke {
  if spot.along >= shadow.length() / 2.0 - rounding {
    joined([up_to(shadow, spot), branch])
  } else {
    joined([branch.reversed(), on_from(shadow, spot)])
  }
}

// These are empty at the shadow's tips, or it would double back to one that the stroke replaces.
fn up_to(shadow: Stroke, spot: Spot) -> List<Point> {
  if spot.along <= rounding { [] } else { shadow.points[..spot.link + 1] + [on_grid(spot.point)] }
}

fn on_from(shadow: Stroke, spot: Spot) -> List<Point> {
  if spot.along >= shadow.length() - rounding { return [] }
  [on_grid(spot.point)] + shadow.points[spot.link + 1..]
}

// It runs straight across the gap from each part to the next.
fn joined(parts: [List<Point>]) -> Stroke {
  var whole = Stroke()
  for part in parts {
    first = part.first() else continue
    bridge = Stroke.through([whole.points.last() else first, first])
    for point in bridge.points + part {
      if whole.is_full() and whole.points.last() != point { fail Refusal.too_long }
      whole.add(point)
    }
  }

  whole
}
