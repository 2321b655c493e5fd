// The depths that a point of a wire may take.
import ./space { Place, Point }
import ./viewpoint { Depth, Viewpoint, farthest, is_in_picture, nearest }

pub data Span { near: Depth, far: Depth } where near <= far

pub const any_depth = Span { near: nearest, far: farthest }

pub fn Span.has(self, depth: F64) -> Bool { @near <= depth <= @far }

pub spec fn Span.is_within(self, other: Span) -> Bool { other.near <= @near and @far <= other.far }

// The depth in the span that's closest to this one.
pub fn Span.closest(self, depth: F64) -> Depth {
  claim @has(result)
  claim if @has(depth) { result == depth }

  if depth >= @far { @far } else if depth >= @near { depth } else { @near }
}

// The part of the span that lies between two depths. If there's none, it's the closest end.
pub fn Span.narrowed(self, one: F64, other: F64) -> Span {
  claim result.is_within(self)
  claim if one <= other and one <= @far and @near <= other {
    every depth: F64 { result.has(depth) == (@has(depth) and one <= depth <= other) }
  }

  claim if one <= other < @near { result.far == @near }
  claim if @far < one <= other { result.near == @far }

  (a, b) = (@closest(one), @closest(other))
  if a <= b { Span { near: a, far: b } } else { Span { near: b, far: a } }
}

// A line of sight that points down ends where it meets the clouds.
pub fn above_clouds(from: Viewpoint, point: Point) -> Span {
  fall = -from.sight(point).y

  // One that falls any more gently is still above them at the greatest depth.
  if fall > 0.01 { any_depth.narrowed(nearest, from.eye.y / fall) } else { any_depth }
}

// A wire may lie on the clouds, and one that's hooked onto it there may be rounded a little lower.
pub fn is_afloat(place: Place) -> Bool { place.y >= -2.0 }

// Far below a low eye's window, the clouds are nearer than any wire may be.
pub fn has_room(from: Viewpoint, point: Point) -> Bool { from.place(point, nearest).y >= 0.0 }

pub proof fn stays_afloat(from: Viewpoint, point: Point, depth: Depth) {
  require is_in_picture(point), is_afloat(from.place(point, nearest))
  require above_clouds(from, point).has(depth)
  claim is_afloat(from.place(point, depth))

  falls_evenly(from, point, depth)
  fall = -from.sight(point).y
  if fall > 0.01 and depth > nearest {
    prove depth <= from.eye.y / fall
    prove fall * depth <= from.eye.y + 0.001
  }
}

// A span that stopped short would make a guess of a wire that hangs low.
pub proof fn reaches_the_clouds(from: Viewpoint, point: Point, depth: Depth) {
  require is_in_picture(point), from.place(point, depth).y >= 0.01
  claim above_clouds(from, point).has(depth)

  falls_evenly(from, point, depth)
  fall = -from.sight(point).y
  if fall > 0.01 {
    prove fall * depth <= from.eye.y - 0.005
    prove depth <= from.eye.y / fall
  }
}

proof fn falls_evenly(from: Viewpoint, point: Point, depth: Depth) {
  require is_in_picture(point)

  spec fall = -from.sight(point).y
  claim fall.abs() <= 12.0
  claim (from.place(point, depth).y - (from.eye.y - fall * depth)).abs() <= 0.001
}
