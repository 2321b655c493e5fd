// The two spaces that everything else is measured in, and angles.
import math { pi, tau }
import vectors { Vec2, Vec3 }

// A point of the picture, measured from its middle, with y pointing down.
pub type Point = Vec2<F64>

// A place in the world, with y pointing up. The clouds are the plane where y is 0.
pub type Place = Vec3<F64>

// An angle keeps its cosine and sine, since every point of every frame is turned by it.
pub type Angle { pub readonly radians: F64, pub readonly cos: F64, pub readonly sin: F64 }
  claim @cos.abs() <= 1.001 and @sin.abs() <= 1.001
  claim (@cos * @cos + @sin * @sin - 1.0).abs() <= 1e-14

pub fn Angle.new(radians: F64) -> Angle {
  (cos, sin) = (radians.cos(), radians.sin())

  // The prover knows too little trigonometry to show this, so it's checked.
  is_unit =
    cos.abs() <= 1.001 and sin.abs() <= 1.001 and (cos * cos + sin * sin - 1.0).abs() <= 1e-14
  if not is_unit { panic("an angle is a finite number") }
  Angle { radians, cos, sin }
}

pub fn Angle.turn(self, a: F64, b: F64) -> (F64, F64) { (a * @cos + b * @sin, b * @cos - a * @sin) }

pub fn Angle.turn_back(self, a: F64, b: F64) -> (F64, F64) {
  (a * @cos - b * @sin, b * @cos + a * @sin)
}

// Turning back undoes a turn, and doesn't blow up an error that crept in between.
pub proof fn turns_back(angle: Angle, a: F64, b: F64, turned_a: F64, turned_b: F64, error: F64) {
  require a.abs() <= 1e6, b.abs() <= 1e6, 1e-7 <= error <= 1.0
  require (turned_a - angle.turn(a, b).0).abs() <= error
  require (turned_b - angle.turn(a, b).1).abs() <= error
  claim (angle.turn_back(turned_a, turned_b).0 - a).abs() <= 3.0 * error
  claim (angle.turn_back(turned_a, turned_b).1 - b).abs() <= 3.0 * error

  (exact_a, exact_b) = angle.turn(a, b)
  (back_a, back_b) = angle.turn_back(exact_a, exact_b)
  prove exact_a.abs() <= 3e6 and exact_b.abs() <= 3e6
  prove (back_a - a).abs() <= 3e-8 and (back_b - b).abs() <= 3e-8
  stays_close(angle, exact_a, exact_b, turned_a, turned_b, error)
}

proof fn stays_close(angle: Angle, a: F64, b: F64, near_a: F64, near_b: F64, error: F64) {
  require a.abs() <= 3e6, b.abs() <= 3e6, 1e-7 <= error <= 1.0
  require (near_a - a).abs() <= error, (near_b - b).abs() <= error
  claim (angle.turn_back(near_a, near_b).0 - angle.turn_back(a, b).0).abs() <= 2.5 * error
  claim (angle.turn_back(near_a, near_b).1 - angle.turn_back(a, b).1).abs() <= 2.5 * error
}

// The same direction as an angle from -pi to pi.
pub fn wrapped(radians: F64) -> F64 { (radians + pi).floor_mod(tau) - pi }

pub fn mix(from: F64, to: F64, share: F64) -> F64 { from + (to - from) * share }

// How far along from `start` to `end` a point is. It's from 0 to 1 unless that's beyond an end.
pub fn share_beside(start: Point, end: Point, point: Point) -> F64 {
  along = end - start
  (point - start).dot(along) / max(along.length_squared(), 1e-12)
}

// Goes from 0 to 1 as `share` does, starting and stopping gently.
pub fn eased(share: F64) -> F64 {
  within = share.clamp(0.0, 1.0)
  within * within * (3.0 - 2.0 * within)
}

// The least and the greatest corner of the box around some points.
pub fn bounds(points: [Vec2<F64>]) -> (Vec2<F64>, Vec2<F64>)? {
  var low = try points.first()
  var high = low
  for point in points { (low, high) = (low.min(point), high.max(point)) }
  (low, high)
}
