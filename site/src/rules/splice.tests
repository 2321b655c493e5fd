import math { tau }
import vectors { vec2 }
import ./samples { turned_around }

fn through(corners: [(F64, F64)]) -> Stroke { Stroke.through(corners.map(((x, y)) => vec2(x, y))) }

// The stroke's ends, and each point where it turns sharply.
fn corners(drawn: Stroke) -> List<(F64, F64)> {
  points = drawn.points
  List
    .filled_by(points.size, at => at)
    .filter(at => {
      if at == 0 or at == points.size - 1 { return true }
      (before, after) = (points[at] - points[at - 1], points[at + 1] - points[at])
      before.normalize_or_zero().dot(after.normalize_or_zero()) < 0.95
    })
    .map(at => (points[at].x, points[at].y))
}

// The corners of this shadow once it's touched up, which mustn't depend on the stroke's way.
fn mended(shadow: [(F64, F64)], path: [(F64, F64)], is_ring: Bool = false) -> List<(F64, F64)> {
  result = touched_up(through(shadow), through(path), is_ring: is_ring)
  expect touched_up(through(shadow), turned_around(through(path)), is_ring: is_ring) == result
  corners(result)
}

const level = [(0.0, 0.0), (200.0, 0.0)]

test "a stroke with both ends on the shadow replaces what's between them" {
  expect mended(level, [(50.0, 0.0), (90.0, 40.0), (130.0, 0.0)])
    == [(0.0, 0.0), (50.0, 0.0), (90.0, 40.0), (130.0, 0.0), (200.0, 0.0)]
  expect mended(level, [(50.0, 18.0), (130.0, 18.0)])
    == [(0.0, 0.0), (50.0, 0.0), (50.0, 18.0), (130.0, 18.0), (130.0, 0.0), (200.0, 0.0)]
  expect mended(level, [(0.0, 10.0), (200.0, 10.0)]) == [(0.0, 10.0), (200.0, 10.0)]
}

test "a stroke with one end on the shadow replaces the shorter side" {
  expect mended(level, [(101.0, 0.0), (101.0, 60.0)]) == [(0.0, 0.0), (101.0, 0.0), (101.0, 60.0)]
  expect mended(level, [(99.0, 0.0), (99.0, 60.0)]) == [(99.0, 60.0), (99.0, 0.0), (200.0, 0.0)]
}

test "a shadow can be lengthened at either tip, even by less than the range" {
  more = each(10.0, 90.0)
  expect mended(level, [(202.0, 0.0), (200.0 + more, 0.0)]) == [(0.0, 0.0), (200.0 + more, 0.0)]
  expect mended(level, [(-2.0, 0.0), (-more, 0.0)]) == [(-more, 0.0), (200.0, 0.0)]
}

test "the shorter side is the one of less length, however many points it has" {
  var crowded = Stroke()
  for x in 0..50 { crowded.add(vec2(F64(x), 0.0)) }
  crowded.end_at(vec2(200.0, 0.0))
  expect corners(touched_up(crowded, through([(80.0, 0.0), (80.0, 60.0)])))
    == [(80.0, 60.0), (80.0, 0.0), (200.0, 0.0)]
}

test "a stroke that's just out of range meets nothing, though its middle crosses the shadow" {
  expect touched_up(
    through(level),
    through([(50.0, 18.25), (90.0, -18.25)]),
  ) fails Refusal.meets_nothing
  expect touched_up(
    through(level),
    through([(218.25, 0.0), (300.0, 0.0)]),
  ) fails Refusal.meets_nothing
}

test "a tie goes to what was drawn first" {
  expect mended(level, [(100.0, 0.0), (100.0, 60.0)]) == [(0.0, 0.0), (100.0, 0.0), (100.0, 60.0)]

  hairpin = through([(0.0, 0.0), (200.0, 0.0), (200.0, 20.0), (0.0, 20.0)])
  expect meetings(hairpin, vec2(33.0, 10.0))[0].along.round() == 33.0
  expect meetings(hairpin, vec2(33.0, 10.25))[0].along.round() == 387.0

  side = each(-30.0, 30.0)
  round_trip = through([(50.0, 0.0), (50.0 + side, 60.0), (50.0 - side, 60.0), (50.0, 0.0)])
  expect corners(touched_up(through(level), round_trip))[2] == (50.0 + side, 60.0)
}

fn hairpin_to(tip: F64) -> List<(F64, F64)> {
  [(-200.0, 0.0), (tip, 0.0), (tip, 15.0), (-200.0, 15.0)]
}

test "the closest spots are met until the part between them is over twice the stroke" {
  // This is 20 long, and the ways round these bends are 40 and 40.5.
  path = [(0.0, 1.0), (16.0, 13.0)]
  expect mended(hairpin_to(20.5), path)
    == [(-200.0, 0.0), (0.0, 0.0), (0.0, 1.0), (16.0, 13.0), (16.0, 15.0), (-200.0, 15.0)]
  expect mended(hairpin_to(20.75), path)[3..]
    == [(16.0, 13.0), (16.0, 0.0), (20.75, 0.0), (20.75, 15.0), (-200.0, 15.0)]
}

test "a stroke follows the strand that it runs along, and not one that it crosses" {
  crossed = [(-100.0, 0.0), (100.0, 0.0), (100.0, 10.0), (0.0, 10.0), (0.0, -100.0)]
  expect mended(crossed, [(-15.0, 1.0), (15.0, 6.0)])[..6]
    == [(-100.0, 0.0), (-15.0, 0.0), (-15.0, 1.0), (15.0, 6.0), (15.0, 0.0), (100.0, 0.0)]
}

const spiked = [(0.0, 0.0), (120.0, 0.0), (125.0, 200.0), (130.0, 0.0), (250.0, 0.0)]

test "a spike is cut off by a stroke whose ends are each out of range of its other side" {
  // A ring's shadow that's far from closed has no short way across its joint.
  is_ring = each(false, true)
  expect mended(spiked, [(20.0, 0.0), (230.0, 0.0)], is_ring: is_ring) == [(0.0, 0.0), (250.0, 0.0)]
  expect mended(spiked, [(50.0, 0.0), (200.0, 0.0)], is_ring: is_ring) == [(0.0, 0.0), (250.0, 0.0)]
  expect mended(spiked, [(111.0, 8.0), (139.0, 8.0)], is_ring: is_ring)
    == [(0.0, 0.0), (111.0, 0.0), (111.0, 8.0), (139.0, 8.0), (139.0, 0.0), (250.0, 0.0)]
  expect mended(spiked, [(100.0, 0.0), (137.0, 0.0)], is_ring: is_ring).has((125.0, 200.0))
}

test "a spike that leans over an end of the stroke is cut off whole" {
  leaning = [(0.0, 0.0), (100.0, 0.0), (40.0, 80.0), (140.0, 0.0), (250.0, 0.0)]
  expect mended(leaning, [(88.0, 0.0), (150.0, 0.0)]) == [(0.0, 0.0), (250.0, 0.0)]
}

test "cutting off a spike spares the rest, though one end is closer to a strand that comes back" {
  shadow = spiked[..] + [(400.0, 0.0), (150.0, -10.0)]
  expect mended(shadow, [(90.0, 0.0), (160.0, -8.0)])[1..]
    == [(160.0, -8.0), (160.0, 0.0), (400.0, 0.0), (150.0, -10.0)]
}

const square = [
  (0.0, 0.0), (100.0, 0.0), (100.0, 200.0), (-100.0, 200.0), (-100.0, 0.0), (0.0, 0.0),
]

test "only a ring has a way across its joint, and its shadow then starts and ends on the stroke" {
  arch = [(-40.0, 0.0), (-40.0, -30.0), (0.0, -30.0), (40.0, -30.0), (40.0, 0.0)]
  expect mended(square, arch, is_ring: true)
    == [(0.0, -30.0), (40.0, -30.0), (40.0, 0.0)]
      + square[1..5]
      + [(-40.0, 0.0), (-40.0, -30.0), (0.0, -30.0)]
  expect mended(square, arch)
    == [(0.0, 0.0), (40.0, 0.0), (40.0, -30.0), (-40.0, -30.0), (-40.0, 0.0), (0.0, 0.0)]
}

test "a flat ring keeps its joint when a stroke nearby could follow one strand" {
  flat = [(0.0, 0.0), (300.0, -10.0), (300.0, 10.0), (0.0, 0.0)]
  result = mended(flat, [(30.0, 1.0), (100.0, -3.0)], is_ring: true)
  expect result.first() == (0.0, 0.0) and result.last() == (0.0, 0.0)
  expect result.has((300.0, -10.0)) and result.has((300.0, 10.0))
}

fn steps(first: Int, size: Int) -> Stroke {
  var drawn = Stroke()
  for at in first..first + size { drawn.add(vec2(F64(at) * 5.0, 0.0)) }
  drawn
}

test "a shadow may fill up, but is never cut short" {
  expect touched_up(steps(0, 700), steps(699, 101)) == steps(0, 800)
  expect touched_up(steps(0, 700), steps(699, 102)) fails Refusal.too_long
  expect touched_up(steps(0, 800), steps(300, 50)) == steps(0, 800)
  expect touched_up(
    steps(0, 800),
    through([(500.0, 0.0), (550.0, 90.0), (600.0, 0.0)]),
  ) fails Refusal.too_long
  expect touched_up(through(level), steps(-900, 900)) fails Refusal.too_long
}

test "a link's shadow of just one point can be touched up" {
  expect touched_up(steps(0, 1), steps(0, 20)) == steps(0, 20)
}

fn contains(whole: [Point], part: [Point]) -> Bool {
  for at in 0..=whole.size - part.size {
    if whole[at..at + part.size] == part { return true }
  }

  false
}

fn shared_start(one: [Point], other: [Point]) -> Int {
  var size = 0
  while size < min(one.size, other.size) and one[size] == other[size] { size += 1 }
  size
}

test "the rest of a shadow stays as drawn, all of the stroke is used, and there's no gap" (
  path: [samples.Spot; 4],
  ends: [u8; 2],
  middle: samples.Spot,
  is_branch: Bool,
) {
  shadow = Stroke.through(path[..].map(spot => spot.point()))
  (points, away) = (shadow.points, vec2(0.0, 400.0))
  aimed = ends[..].map(end => points[Int(end) * 157 % points.size] + vec2(3.0, -4.0))
  patch = Stroke.through([aimed[0], middle.point(), if is_branch { away } else { aimed[1] }])
  result = touched_up(shadow, patch).points
  expect contains(result, patch.points) or contains(result, patch.points.reversed())
  for at in 1..result.size { expect 0.0 < (result[at] - result[at - 1]).length() < 7.0 }

  // Besides the stroke, only the two spots that it meets are new, and a point for each whole step
  // of the way to one that's on a further strand.
  (spots, tips) = (joins(shadow, patch, false), [patch.points[0], patch.points[patch.size() - 1]])
  gaps = List.filled_by(spots.size, at => (spots[at] - tips[at]).length())
  expect gaps.all(gap => gap <= 18.0)
  (head, tail) = (shared_start(points, result), shared_start(points.reversed(), result.reversed()))
  expect result.size
    <= head + tail + patch.size() + 2 + gaps.sum(gap => [6.3, 12.8].count(step => gap > step))
  if is_branch {
    expect F64(max(head, tail) + 1) * 7.0 >= shadow.length() / 2.0
  }
}

// An oval that's 3 to 160 high, so its sides may run beside each other, and so may its turns.
data Oval { width: u8, height: u8, start: u8, is_backward: Bool }

fn Oval.point(self, turns: F64) -> Point {
  angle = samples.scatter(@start, 0.0, tau) + tau * if @is_backward { -turns } else { turns }
  (width, height) =
    (samples.scatter(@width, 160.0, 400.0), samples.scatter(@height, 1.7, 12.6).pow(2.0))
  vec2(width * angle.cos(), height * angle.sin()) / 2.0
}

// Each turn is `drift` lower than the one before.
fn Oval.shadow(self, turns: F64, drift: F64 = 0.0) -> Stroke {
  Stroke.through(List.filled_by(301, at => {
    turned = turns * F64(at) / 300.0
    @point(turned) + vec2(0.0, drift * turned)
  }))
}

// A hand that follows these points, and misses by up to 4 each way at its ends.
fn traced(path: [Point], misses: [samples.Spot; 2], is_backward: Bool) -> Stroke {
  drawn = Stroke.through(List.filled_by(path.size, at => {
    path[at] + misses[0].point().mix(misses[1].point(), F64(at) / F64(path.size - 1)) / 75.0
  }))

  if is_backward { turned_around(drawn) } else { drawn }
}

fn far_from(patch: Stroke, drawn: Stroke) -> List<Point> {
  range = patch.length() + 18.0
  drawn.points.filter(point => patch.points.all(near => (near - point).length() > range))
}

// At most twice the stroke's length has gone, and all that's far from it is as it was drawn.
fn expect_small_change(shadow: Stroke, patch: Stroke, result: Stroke) {
  expect result.length() >= shadow.length() - patch.length() - 1.0
  expect far_from(patch, result) == far_from(patch, shadow)
}

test "tracing a little of a coiled shadow costs little of it, whatever runs beside that" (
  oval: Oval,
  turns: u8,
  drift: u8,
  start: u8,
  misses: [samples.Spot; 2],
  is_backward: Bool,
) {
  shadow = oval.shadow(samples.scatter(turns, 0.8, 3.0), drift: samples.scatter(drift, 0.0, 30.0))
  from = Int(start) * 157 % (shadow.size() - 10)
  patch = traced(shadow.points[from..from + 10], misses, is_backward)
  expect_small_change(shadow, patch, touched_up(shadow, patch))
}

test "tracing a little of a ring's shadow costs little of it, even across its joint" (
  oval: Oval,
  turns: u8,
  start: u8,
  misses: [samples.Spot; 2],
  is_backward: Bool,
) {
  shadow = oval.shadow(samples.scatter(turns, 0.985, 1.0))
  (points, from) = (shadow.points, shadow.size() - 15 + Int(start) * 157 % 20)
  patch = traced((points + points)[from..from + 10], misses, is_backward)
  result = touched_up(shadow, patch, is_ring: true)
  expect_small_change(shadow, patch, result)
  for (was, now) in [
    (points[0], result.points[0]),
    (points[points.size - 1], result.points[result.size() - 1]),
  ] {
    expect now == was or (patch.points.has(now) and (now - was).length() <= 36.0)
  }
}
