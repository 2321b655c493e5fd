// Inputs that several files' tests generate.
import math { pi }
import vectors { vec2, vec3 }
import ./space { Angle, Point, mix }
import ./stroke { Stroke }
import ./sun { Sun }
import ./viewpoint { Viewpoint }

// Generated numbers lean toward small ones, and this scatters them over a range.
pub fn scatter(n: u8, low: F64, high: F64) -> F64 { mix(low, high, F64(n *% 157 +% 128) / 255.0) }

// A viewpoint somewhere around the middle of the world, and a sun.
pub data Setting { heading: u8, tilt: u8, eye_height: u8, sun_bearing: u8, sun_height: u8 }

pub fn Setting.from(self) -> Viewpoint {
  heading = Angle(scatter(@heading, -pi, pi))
  eye = vec3(-860.0 * heading.sin, scatter(@eye_height, 90.0, 1200.0), -860.0 * heading.cos)
  Viewpoint { eye, heading, tilt: Angle(scatter(@tilt, -0.1, 1.3)) }
}

pub fn Setting.light(self) -> Sun {
  Sun(scatter(@sun_bearing, -pi, pi), scatter(@sun_height, sun.lowest, sun.highest))
}

pub data Spot { x: u8, y: u8 }

pub fn Spot.point(self) -> Point { vec2(scatter(@x, -300.0, 300.0), scatter(@y, -300.0, 300.0)) }

// The same points, drawn from the other end.
pub fn turned_around(drawn: Stroke) -> Stroke {
  var turned = Stroke()
  for point in drawn.points.reversed() { turned.add(point) }
  turned
}
