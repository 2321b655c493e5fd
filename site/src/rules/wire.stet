// A wire is a sketch that has been given depth. The three rules of the page are claims here.
import ./casting { casts_on, runs_along }
import ./depths { Clue }
import ./lane { Lane }
import ./matching { Misses, Partner, is_in_turn, never_doubles_back }
import ./ring
import ./search
import ./sketch { End, Hook, Sketch, miss_of, misses_of }
import ./space { Place, Point }
import ./span { Span, is_afloat }
import ./viewpoint { Depth }

pub type Wire {
  pub readonly sketch: Sketch,

  // The drawn shadow, turned around if it was drawn from the wire's other end.
  pub readonly shadow: List<Point>,

  // These have an item for each point of the drawn line.
  pub readonly partners: List<Partner>,
  pub readonly places: List<Place>,

  // This has an item for each link from one point to the next.
  pub readonly guesses: List<Bool>,
}
  claim @places.size == @sketch.line.size() and @partners.size == @places.size
  claim @guesses.size == @places.size - 1 and @guesses.size >= 1
  // From the original viewpoint, the wire looks as it was drawn.
  claim every at, place in @places { @sketch.from.sees_at(place, @sketch.line.points[at]) }
  // Points are matched to the shadow in order.
  claim never_doubles_back(@partners)
  claim is_either_way(@shadow, @sketch.shadow.points)
  // The wire is marked as a guess on both sides of a point that has no match.
  claim every at, is_guess in @guesses {
    is_guess or (@partners[at] is not none and @partners[at + 1] is not none)
  }
  // A link is solid if it casts the part of the shadow that it's matched to, and only then.
  claim every at, is_guess in @guesses {
    is_guess != casts_its_match(@sketch, @shadow, @partners, @places, at)
  }
  // So no solid link ends where its shadow would miss the one that was drawn.
  claim every at, is_guess in @guesses {
    is_guess or (hits_shadow(@sketch, @places[at]) and hits_shadow(@sketch, @places[at + 1]))
  }
  // A ring's ends are one point, so they meet from every side.
  claim if @sketch.is_ring { identical(@places[0], @places[@places.size - 1]) }
  // A sculpture relies on these, to keep its wires on their hooks and above the clouds.
  claim is_held(@sketch, @places, 0, @sketch.start_hook)
  claim is_held(@sketch, @places, @places.size - 1, @sketch.end_hook)
  claim if @sketch.can_float() {
    every place in @places { is_afloat(place) }
  }

spec fn is_either_way(turned: [Point], drawn: [Point]) -> Bool {
  identical(turned, drawn) or identical(turned, drawn.reversed()[..])
}

spec fn casts_its_match(
  drawn: Sketch,
  shadow: [Point],
  partners: [Partner],
  places: [Place],
  at: Int,
) -> Bool {
  require 0 <= at < places.size - 1, partners.size == places.size

  (some(first), some(last)) = (partners[at], partners[at + 1]) else return false
  0 <= first <= last < shadow.size
    and casts_on(drawn, places[at], shadow[first])
    and casts_on(drawn, places[at + 1], shadow[last])
    and runs_along(drawn, places[at], places[at + 1], shadow[first..last + 1])
}

spec fn hits_shadow(drawn: Sketch, place: Place) -> Bool {
  any point in drawn.shadow.points { casts_on(drawn, place, point) }
}

pub fn Wire.new(drawn: Sketch) -> Wire {
  require drawn.line.size() >= 2
  claim identical(result.sketch, drawn)
  claim if not drawn.is_ring { identical(result, best_reading(drawn).wire) }
  claim if drawn.is_ring { identical(result, ring_of(drawn)) }

  if drawn.is_ring { ring_of(drawn) } else { best_reading(drawn).wire }
}

fn best_reading(drawn: Sketch) -> Reading {
  require drawn.line.size() >= 2, not drawn.is_ring
  claim identical(result.wire.sketch, drawn)
  claim is_honest(drawn.lanes(), result.wire.shadow, result.wire.partners)
  claim is_placed_by_matches(result.wire) and has_its_depths(result)

  // There's a guess only if there would be one whichever way the shadow was read.
  claim result.wire.has_guess()
    == (read_shadow(drawn, :forward).wire.has_guess()
      and read_shadow(drawn, :backward).wire.has_guess())

  forward = read_shadow(drawn, :forward)
  seems_backward = search.runs_backward(forward.misses, forward.cost, :finished)
  if not seems_backward and not forward.wire.has_guess() { return forward }

  backward = read_shadow(drawn, :backward)
  is_backward = if forward.wire.has_guess() == backward.wire.has_guess() {
    seems_backward
  } else {
    forward.wire.has_guess()
  }

  if is_backward { backward } else { forward }
}

fn ring_of(drawn: Sketch) -> Wire {
  require drawn.is_ring
  claim identical(result.sketch, drawn)
  claim is_matched_by_casts(result)

  // A ring that has no hook is the open wire, from a quarter of the way round to three quarters.
  claim if drawn.start_hook is none {
    last = result.places.size - 1
    every at, place in best_reading(drawn.opened()).wire.places {
      if last <= 4 * at <= 3 * last { identical(result.places[at], place) }
    }
  }

  // The open wire is taken off any hook, so that both its ends bend into that alike.
  likely_depth = drawn.start_hook?.depth else drawn.likely_depth
  free = Sketch { ..drawn.opened(), start_hook: none, likely_depth }
  prove if drawn.start_hook is none { identical(free, drawn.opened()) }
  open = best_reading(free)
  found = ring.closed_depths(open.depths, drawn.spans())
  var places = places_at(drawn, found)
  prove every at in 0..found.size - 1 {
    if drawn.can_float() and not drawn.is_hooked_at(at) { is_afloat(places[at]) }
  } by {
    span.stays_afloat(drawn.from, drawn.line.points[at], found[at])
  }

  // The line's two ends may differ in the sign of a zero.
  proof viewpoint.sees_at_equal(drawn.from, places[0], drawn.point_at(:start), drawn.point_at(:end))
  places[places.size - 1] = places[0]

  // A point keeps its match unless it has been bent away from that, and may then find another.
  shadow = open.wire.shadow
  misses = places.map(place => casting.misses_from(drawn, place, shadow))
  partners = matching.settle(misses, open.wire.partners)
  guesses = guesses_of(drawn, shadow, partners, places)
  Wire { sketch: drawn, shadow, partners, places, guesses }
}

type Direction = forward | backward

// The wire that a shadow gives when it's read in one direction, and how well it fits that way.
data Reading { wire: Wire, depths: List<Depth>, misses: List<Misses>, cost: F64 }

spec fn has_its_depths(reading: Reading) -> Bool {
  (drawn, places) = (reading.wire.sketch, reading.wire.places)
  reading.depths.size == places.size and every at, depth in reading.depths {
    identical(places[at], drawn.from.place(drawn.line.points[at], depth))
      and (drawn.is_hooked_at(at)
        or span.above_clouds(drawn.from, drawn.line.points[at]).has(depth))
  }
}

fn read_shadow(drawn: Sketch, direction: Direction) -> Reading {
  require drawn.line.size() >= 2, not drawn.is_ring
  claim identical(result.wire.sketch, drawn)
  claim is_honest(drawn.lanes(), result.wire.shadow, result.wire.partners)
  claim is_placed_by_matches(result.wire) and has_its_depths(result)
  claim identical(
    result.wire.shadow,
    if direction == :forward { drawn.shadow.points } else { drawn.shadow.points.reversed() },
  )

  (lanes, points) = (drawn.lanes(), drawn.shadow.points)
  shadow: List<Point> = if direction == :backward { points.reversed() } else { points }
  misses = misses_of(lanes, shadow)
  proposal = search.propose(misses, :finished)
  partners = matching.settle(misses, search.even_out(misses, proposal.partners))
  found = depths_from(drawn, lanes, shadow, partners)
  places = places_at(drawn, found)
  prove every at in 0..found.size {
    if drawn.can_float() and not drawn.is_hooked_at(at) { is_afloat(places[at]) }
  } by {
    span.stays_afloat(drawn.from, drawn.line.points[at], found[at])
  }

  guesses = guesses_of(drawn, shadow, partners, places)
  wire = Wire { sketch: drawn, shadow, partners, places, guesses }
  Reading { wire, depths: found, misses, cost: proposal.cost }
}

fn guesses_of(drawn: Sketch, shadow: [Point], partners: [Partner], places: [Place]) -> List<Bool> {
  List.filled_by(places.size - 1, at => {
    (some(first), some(last)) = (partners[at], partners[at + 1]) else return true
    not casting.is_explained(drawn, places[at], places[at + 1], shadow[first..last + 1])
  })
}

// A point has a match only if that explains it, and has none only if nothing in turn explains it.
pub spec fn is_honest(lanes: [Lane?], shadow: [Point], partners: [Partner]) -> Bool {
  partners.size == lanes.size and every at, partner in partners {
    if partner is some(index) {
      0 <= index < shadow.size and miss_of(lanes[at], shadow[index]) <= 1.0
    } else {
      every index, point in shadow {
        not (miss_of(lanes[at], point) <= 1.0 and is_in_turn(partners, at, index))
      }
    }
  }
}

// The same goes for a ring, by where each point's real shadow lands once it has been bent.
spec fn is_matched_by_casts(wire: Wire) -> Bool {
  every at, partner in wire.partners {
    if partner is some(index) {
      0 <= index < wire.shadow.size and casts_on(wire.sketch, wire.places[at], wire.shadow[index])
    } else {
      every index, point in wire.shadow {
        not (casts_on(wire.sketch, wire.places[at], point) and is_in_turn(wire.partners, at, index))
      }
    }
  }
}

// A matched point is put at a depth that its match allows.
pub spec fn is_placed_by_matches(wire: Wire) -> Bool {
  drawn = wire.sketch
  every at, partner in wire.partners {
    if partner is some(index) and wire.shadow.get(index) is some(target) {
      any depth: Depth {
        is_fair(drawn, at, target, depth)
          and identical(wire.places[at], drawn.from.place(drawn.line.points[at], depth))
      }
    }
  }
}

spec fn is_fair(drawn: Sketch, at: Int, target: Point, depth: F64) -> Bool {
  require drawn.line.size() >= 2

  (some(allowed), some(some(path))) =
    (drawn.spans().get(at), drawn.lanes().get(at)) else return false
  (near, far) = path.fair_depths(target)
  allowed.narrowed(near, far).has(depth)
}

// A hooked end is at its hook's depth, whatever the shadow says.
spec fn is_held(drawn: Sketch, places: [Place], at: Int, hook: Hook?) -> Bool {
  require 0 <= at < places.size, places.size == drawn.line.size()

  depth = hook?.depth else return true
  identical(places[at], drawn.from.place(drawn.line.points[at], depth))
}

fn depths_from(drawn: Sketch, lanes: [Lane?], shadow: [Point], partners: [Partner]) -> List<Depth> {
  require drawn.line.size() >= 2
  proved require identical(lanes, drawn.lanes()[..]) and is_honest(lanes, shadow, partners)
  claim result.size == drawn.line.size()
  claim if drawn.start_hook is some(hook) { identical(result[0], hook.depth) }
  claim if drawn.end_hook is some(hook) { identical(result[result.size - 1], hook.depth) }
  claim every at, depth in result {
    drawn.is_hooked_at(at) or span.above_clouds(drawn.from, drawn.line.points[at]).has(depth)
  }

  claim every at, partner in partners {
    if partner is some(index) and shadow.get(index) is some(target) {
      is_fair(drawn, at, target, result[at])
    }
  }

  spans = drawn.spans()
  clues = List.filled_by(spans.size, at => {
    clue_from(spans[at], lanes[at], partners[at].map(index => shadow[index]))
  })

  depths.solve(clues, drawn.likely_depth)
}

fn clue_from(allowed: Span, lane: Lane?, partner: Point?) -> Clue {
  (some(path), some(shadow)) = (lane, partner) else {
    // A hook tells a depth as surely as a shadow does.
    return Clue { allowed, best: if allowed.near == allowed.far { allowed.near } else { none } }
  }

  (near, far) = path.fair_depths(shadow)
  Clue { allowed: allowed.narrowed(near, far), best: path.best_depth(shadow) }
}

fn places_at(drawn: Sketch, found: [Depth]) -> List<Place> {
  require found.size == drawn.line.size()
  claim result.size == found.size
  claim every at, place in result {
    identical(place, drawn.from.place(drawn.line.points[at], found[at]))
  }

  claim every at, place in result { drawn.from.sees_at(place, drawn.line.points[at]) }

  (from, points) = (drawn.from, drawn.line.points)
  prove every at in 0..found.size {
    from.sees_at(from.place(points[at], found[at]), points[at])
  } by {
    viewpoint.depth_is_invisible(from, points[at], found[at])
  }

  List.filled_by(found.size, at => from.place(points[at], found[at]))
}

// The same shape on other hooks, which have to hold its ends at the same depths.
pub fn Wire.on_hooks(self, start_hook: Hook?, end_hook: Hook?) -> Wire {
  require @is_held_as_by(start_hook, end_hook)
  claim identical(result.sketch, Sketch { ..@sketch, start_hook, end_hook })
  claim identical(result.places, @places) and identical(result.guesses, @guesses)

  rehooked = Sketch { ..@sketch, start_hook, end_hook }
  prove every at in 0..@guesses.size {
    casts_its_match(rehooked, @shadow, @partners, @places, at)
      == casts_its_match(@sketch, @shadow, @partners, @places, at)
  }

  Wire { ..self, sketch: rehooked }
}

pub fn Wire.is_held_as_by(self, start_hook: Hook?, end_hook: Hook?) -> Bool {
  start_hook?.depth == @sketch.start_hook?.depth and end_hook?.depth == @sketch.end_hook?.depth
}

pub fn Wire.place_at(self, end: End) -> Place { @places[@sketch.index_of(end)] }

fn Wire.has_guess(self) -> Bool { @guesses.has(true) }

// How much of the drawn line is a guess, rounded so that only none is 0 and only all is 100.
pub fn Wire.percent_guessed(self) -> Int {
  claim 0 <= result <= 100
  claim (result == 0) == not @guesses.has(true)
  claim (result == 100) == not @guesses.has(false)

  if not @has_guess() { return 0 }
  if not @guesses.has(false) { return 100 }

  points = @sketch.line.points
  var length = 0.0
  for at, is_guess in @guesses {
    if is_guess { length += (points[at + 1] - points[at]).length() }
  }

  (100.0 * length / @sketch.line.length()).round().to_int_clamped(1, 99)
}
