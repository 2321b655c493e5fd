// Touching up a shadow: a stroke takes the place of a part of it.
import ./space { Point }
import ./stroke { Stroke, on_grid }

// An end of the stroke meets the shadow if it's this close.
const meeting_range = 18.0

// The way between two spots turns back if it's over this many times as long as a straight line. A
// wobble or a square corner isn't, and half a circle is.
const turning_back = 1.5

// Lengths that differ by less than this are a tie, which goes to what was drawn first.
const rounding = 1e-6

pub type Refusal = meets_nothing | too_long

// A spot on the link that follows the point `link`, which is `gap` from an end of the stroke. It's
// `along` from the shadow's start, and an end that's beyond one of the shadow's tips counts as that
// much further, which `walked` leaves out.
data Spot { point: Point, link: Int, along: F64, walked: F64, gap: F64 }

// The closest spot on each link that's in range. A lone point counts as a link.
fn spots_near(shadow: Stroke, end: Point) -> List<Spot> {
  points = shadow.points
  if points.is_empty() { return [] }
  var spots = List<Spot>(), walked = 0.0
  for link in 0..max(points.size - 1, 1) {
    (start, finish) = (points[link], points[min(link + 1, points.size - 1)])
    (beside, length) = (space.share_beside(start, finish, end), (finish - start).length())
    share = beside.clamp(0.0, 1.0)
    is_past_tip = (link == 0 and beside < 0.0) or (link == points.size - 2 and beside > 1.0)
    point = start.mix(finish, share)
    gap = (point - end).length()
    if gap <= meeting_range {
      along = walked + length * if is_past_tip { beside } else { share }
      spots.push(Spot { point, link, along, walked: walked + length * share, gap })
    }

    walked += length
  }

  spots
}

// Where an end meets each strand of the shadow that's in range, the closest first.
fn meetings(shadow: Stroke, end: Point) -> List<Spot> {
  var found = List<Spot>(), rest = spots_near(shadow, end)
  while not rest.is_empty() {
    var best = rest[0]
    for spot in rest {
      if spot.gap < best.gap - rounding { best = spot }
    }

    rest.retain(spot => not share_strand(spot, best))
    found.push(best)
  }

  found
}

fn distance_along(one: Spot, other: Spot) -> F64 { (one.walked - other.walked).abs() }

fn share_strand(one: Spot, other: Spot) -> Bool {
  distance_along(one, other) <= turning_back * (one.point - other.point).length() + rounding
}

// What a stroke replaces, from where its first end meets the shadow to where its last does.
data Part { first: Spot, last: Spot, length: F64, is_across_joint: Bool = false }

fn between(first: Spot, last: Spot) -> Part {
  Part { first, last, length: distance_along(first, last) }
}

// The part between the closest spots, unless that's too long for the stroke and another is shorter.
fn part_for(shadow: Stroke, patch: Stroke, firsts: [Spot], lasts: [Spot], is_ring: Bool) -> Part {
  require not firsts.is_empty(), not lasts.is_empty()

  limit = 2.0 * patch.length() + rounding
  closest = between(firsts[0], lasts[0])
  if closest.length <= limit { return closest }

  // A long part that's only shorter by a little at each end is the same spike, met on its sides.
  pairs = firsts.flat_map(first => lasts.map(last => between(first, last)))
  longest = max(limit, closest.length - 4.0 * meeting_range)
  var parts = [closest] + pairs.filter(part => part.length <= longest)

  // The way across a joint includes any gap between the tips, which the stroke has to reach over.
  start = shadow.points[0]
  opening = (shadow.points[shadow.size() - 1] - start).length()
  if is_ring and opening <= patch.length() + 2.0 * meeting_range {
    round = shadow.length() + opening
    parts += pairs.map(part => Part { ..part, length: round - part.length, is_across_joint: true })
  }

  // The closest part that suits the stroke wins, since the shortest may be on a strand that it only
  // crosses. One that would carry a joint far away can only win by being the shortest.
  passes_joint = patch.points.any(point => (point - start).length() <= meeting_range)
  best = parts.min_by(part => {
    suits = part.length <= limit and (passes_joint or not part.is_across_joint)
    (if suits { 0.0 } else { part.length }, part.first.gap + part.last.gap)
  })

  best else panic("the closest is one of them")
}

// Which ends of a stroke meet the shadow, and where.
type Contact = both(Part) | first(Spot) | last(Spot) | neither

fn contact(shadow: Stroke, patch: Stroke, is_ring: Bool) -> Contact {
  (some(start), some(end)) = (patch.points.first(), patch.points.last()) else return :neither
  (firsts, lasts) = (meetings(shadow, start), meetings(shadow, end))
  match (firsts.first(), lasts.first()) {
    (some(_), some(_)) => :both(part_for(shadow, patch, firsts, lasts, is_ring))
    (some(spot), none) => :first(spot)
    (none, some(spot)) => :last(spot)
    (none, none) => :neither
  }
}

// Where the stroke would join the shadow if the pen were lifted now.
pub fn joins(shadow: Stroke, patch: Stroke, is_ring: Bool) -> List<Point> {
  match contact(shadow, patch, is_ring) {
    :both(part) => [part.first.point, part.last.point]
    :first(spot) | :last(spot) => [spot.point]
    :neither => []
  }
}

// Fails with a Refusal if the stroke can't be used.
pub fn touched_up(shadow: Stroke, patch: Stroke, is_ring: Bool = false) -> Stroke {
  // The pen ran out, so the stroke was longer still, and didn't end where it seems to.
  if patch.is_full() { fail Refusal.too_long }
  match contact(shadow, patch, is_ring) {
    :both(part) => replaced(shadow, part, patch.points)
    :first(spot) => branched(shadow, spot, patch.points)
    :last(spot) => branched(shadow, spot, patch.points.reversed())
    :neither => fail Refusal.meets_nothing
  }
}

fn replaced(shadow: Stroke, part: Part, patch: [Point]) -> Stroke {
  // The path leads from the earlier spot to the later.
  (early, late, path) = if part.first.along <= part.last.along + rounding {
    (part.first, part.last, copy patch)
  } else {
    (part.last, part.first, patch.reversed())
  }

  if not part.is_across_joint {
    return joined([up_to(shadow, early), path, on_from(shadow, late)])
  }

  // The matching needs a ring's shadow to start under its joint, so the path is cut there.
  (start, indexes) = (shadow.points[0], List.filled_by(path.size, at => at))
  cut = indexes.min_by(at => (path[at] - start).length()) else panic("a stroke has a point")
  rest =
    [on_grid(early.point)] + shadow.points[early.link + 1..late.link + 1] + [on_grid(late.point)]
  joined([path[..cut + 1].reversed(), rest, path[cut..].reversed()])
}

// The branch leads away from the spot, in place of the shorter side of the shadow.
fn branched(shadow: Stroke, spot: Spot, branch: [Point]) -> Stroke {
  if spot.along >= shadow.length() / 2.0 - rounding {
    joined([up_to(shadow, spot), branch])
  } else {
    joined([branch.reversed(), on_from(shadow, spot)])
  }
}

// These are empty at the shadow's tips, or it would double back to one that the stroke replaces.
fn up_to(shadow: Stroke, spot: Spot) -> List<Point> {
  if spot.along <= rounding { [] } else { shadow.points[..spot.link + 1] + [on_grid(spot.point)] }
}

fn on_from(shadow: Stroke, spot: Spot) -> List<Point> {
  if spot.along >= shadow.length() - rounding { return [] }
  [on_grid(spot.point)] + shadow.points[spot.link + 1..]
}

// It runs straight across the gap from each part to the next.
fn joined(parts: [List<Point>]) -> Stroke {
  var whole = Stroke()
  for part in parts {
    first = part.first() else continue
    bridge = Stroke.through([whole.points.last() else first, first])
    for point in bridge.points + part {
      if whole.is_full() and whole.points.last() != point { fail Refusal.too_long }
      whole.add(point)
    }
  }

  whole
}
