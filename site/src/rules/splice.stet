// Touching up a shadow: a stroke takes the place of a part of it.
import ./space { Point }
import ./stroke { Stroke, on_grid }

// An end of the stroke meets the shadow if it's this close.
const meeting_range = 18.0

// Lengths that differ by less than this are a tie, which goes to what was drawn first.
const rounding = 1e-6

pub type Refusal = meets_nothing | too_long

// A spot on the link that follows the point `link`. It's `along` from the shadow's start, and an
// end that's beyond one of the shadow's tips counts as that much further.
pub data Spot { point: Point, link: Int, along: F64 }

pub fn meeting(shadow: Stroke, end: Point) -> Spot? {
  points = shadow.points
  var best = Spot { point: try points.first(), link: 0, along: 0.0 }, walked = 0.0
  for link in 0..points.size - 1 {
    (start, finish) = (points[link], points[link + 1])
    (beside, length) = (space.share_beside(start, finish, end), (finish - start).length())
    share = beside.clamp(0.0, 1.0)
    is_past_tip = (link == 0 and beside < 0.0) or (link == points.size - 2 and beside > 1.0)
    point = start.mix(finish, share)
    if link == 0 or (point - end).length() < (best.point - end).length() - rounding {
      best = Spot { point, link, along: walked + length * if is_past_tip { beside } else { share } }
    }

    walked += length
  }

  if (best.point - end).length() <= meeting_range { best } else { none }
}

// Fails with a Refusal if the stroke can't be used.
pub fn touched_up(shadow: Stroke, patch: Stroke) -> Stroke {
  require patch.size() >= 1

  // The pen ran out, so the stroke was longer still, and didn't end where it seems to.
  if patch.is_full() { fail Refusal.too_long }
  (forward, backward) = (patch.points, patch.points.reversed())
  match (meeting(shadow, forward[0]), meeting(shadow, backward[0])) {
    (some(first), some(last)) if first.along <= last.along + rounding =>
      joined([up_to(shadow, first), forward, on_from(shadow, last)])
    (some(first), some(last)) => joined([up_to(shadow, last), backward, on_from(shadow, first)])
    (some(spot), none) => branched(shadow, spot, forward)
    (none, some(spot)) => branched(shadow, spot, backward)
    (none, none) => fail Refusal.meets_nothing
  }
}

// The branch leads away from the spot, in place of the shorter side of the shadow.
fn branched(shadow: Stroke, spot: Spot, branch: [Point]) -> Stroke {
  if spot.along >= shadow.length() / 2.0 - rounding {
    joined([up_to(shadow, spot), branch])
  } else {
    joined([branch.reversed(), on_from(shadow, spot)])
  }
}

// These are empty at the shadow's tips, or it would double back to one that the stroke replaces.
fn up_to(shadow: Stroke, spot: Spot) -> List<Point> {
  if spot.along <= rounding { [] } else { shadow.points[..spot.link + 1] + [on_grid(spot.point)] }
}

fn on_from(shadow: Stroke, spot: Spot) -> List<Point> {
  if spot.along >= shadow.length() - rounding { return [] }
  [on_grid(spot.point)] + shadow.points[spot.link + 1..]
}

// It runs straight across the gap from each part to the next.
fn joined(parts: [List<Point>]) -> Stroke {
  var whole = Stroke()
  for part in parts {
    first = part.first() else continue
    bridge = Stroke.through([whole.points.last() else first, first])
    for point in bridge.points + part {
      if whole.is_full() and whole.points.last() != point { fail Refusal.too_long }
      whole.add(point)
    }
  }

  whole
}
