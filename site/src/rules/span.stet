// The depths that a point of a wire may take.
import ./space { Point }
import ./viewpoint { Depth, Viewpoint, farthest, nearest }

pub data Span { near: Depth, far: Depth } where near <= far

pub const any_depth = Span { near: nearest, far: farthest }

pub fn Span.has(self, depth: F64) -> Bool { @near <= depth <= @far }

// The depth in the span that's closest to this one.
pub fn Span.closest(self, depth: F64) -> Depth {
  claim @has(result)
  claim if @has(depth) { result == depth }

  if depth >= @far { @far } else if depth >= @near { depth } else { @near }
}

// The part of the span that lies between two depths. If there's none, it's the closest end.
pub fn Span.narrowed(self, one: F64, other: F64) -> Span {
  (a, b) = (@closest(one), @closest(other))
  if a <= b { Span { near: a, far: b } } else { Span { near: b, far: a } }
}

// A line of sight that points down ends where it meets the clouds.
pub fn above_clouds(from: Viewpoint, point: Point) -> Span {
  fall = -from.sight(point).y
  if fall > 0.0 { any_depth.narrowed(nearest, from.eye.y / fall) } else { any_depth }
}
