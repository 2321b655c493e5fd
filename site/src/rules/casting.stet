// Decides which links of a wire are solid, by casting their real shadows. It doesn't ask the lanes
// or the search, so no mistake of theirs can pass a guess off as solid.
import ./lane { reach }
import ./matching { Misses }
import ./sketch { Sketch }
import ./space { Place, Point }

// Smoothing can leave a point's shadow a whole reach from its match, and rounding a hair further.
const widest_miss = reach + 0.01

// Where the shadow of a place shows, from the sketch's own viewpoint and under its own sun.
pub spec fn shadow_seen(drawn: Sketch, place: Place) -> Point? {
  drawn.from.see(drawn.light.shadow_of(place))
}

pub spec fn casts_on(drawn: Sketch, place: Place, target: Point) -> Bool {
  shadow_seen(drawn, place) is some(cast) and (target - cast).length() <= 18.01
}

// At each unit of its length, a link's shadow is near one of these points.
pub spec fn runs_along(drawn: Sketch, start: Place, end: Place, shadow: [Point]) -> Bool {
  (some(first), some(last)) = (shadow_seen(drawn, start), shadow_seen(drawn, end)) else return false
  steps = (last - first).length().ceil().to_int_clamped(1, 100_000)
  every step in 1..steps {
    any point in shadow {
      (point - first.mix(last, F64(step) / F64(steps))).length() <= 18.0
    }
  }
}

// `shadow` is the part of the drawn one from the match of the link's start to that of its end.
pub fn is_explained(drawn: Sketch, start: Place, end: Place, shadow: [Point]) -> Bool {
  require not shadow.is_empty()
  claim result
    == (casts_on(drawn, start, shadow[0])
      and casts_on(drawn, end, shadow[shadow.size - 1])
      and runs_along(drawn, start, end, shadow))

  first = drawn.from.see(drawn.light.shadow_of(start)) else return false
  last = drawn.from.see(drawn.light.shadow_of(end)) else return false
  if not (is_on(first, shadow[0]) and is_on(last, shadow[shadow.size - 1])) { return false }

  // Two neighbors in the drawing can be far apart in depth. The link between them is then a stretch
  // of its own, which is only explained if its shadow runs along the drawn one.
  steps = (last - first).length().ceil().to_int_clamped(1, 100_000)
  for step in 1..steps {
    cast = first.mix(last, F64(step) / F64(steps))
    if not shadow.any(point => (point - cast).length() <= reach) { return false }
  }

  true
}

// By how much a place's real shadow misses each of these points. It's up to 1 for those it lands
// on.
pub fn misses_from(drawn: Sketch, place: Place, shadow: [Point]) -> Misses {
  claim result.size == shadow.size
  claim every at, point in shadow { (result[at] <= 1.0) == casts_on(drawn, place, point) }

  cast =
    drawn.from.see(drawn.light.shadow_of(place)) else return List.filled(shadow.size, out_of_reach)
  shadow.map(point => miss_between(cast, point))
}

const out_of_reach = 2.0

fn miss_between(cast: Point, target: Point) -> F64 {
  claim (result <= 1.0) == is_on(cast, target)

  distance = (target - cast).length()
  if distance <= widest_miss { distance / widest_miss } else { out_of_reach }
}

fn is_on(cast: Point, target: Point) -> Bool { (target - cast).length() <= widest_miss }
