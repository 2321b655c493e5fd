// How the picture is fitted to a window.
import vectors { vec2 }
import ./space { Point }

// A picture that's shrunk to fit a drawing shows this many times as much as the drawing needs.
const elbow_room = 1.06

pub data Frame {
  // The window's size, in CSS pixels.
  width: F64 = 600.0,
  height: F64 = 800.0,

  // The picture shows at least this far from its middle, whatever the window's shape.
  least: Point = vec2(300.0, 400.0),
}

// How many pixels there are to a unit of the picture.
pub fn Frame.scale(self) -> F64 { min(@width / @least.x, @height / @least.y) / 2.0 }

pub fn Frame.point_at(self, x: F64, y: F64) -> Point {
  vec2(x - @width / 2.0, y - @height / 2.0) / @scale()
}

pub fn Frame.pixel_at(self, point: Point) -> Point {
  point * @scale() + vec2(@width, @height) / 2.0
}

// The picture's bottom right corner.
pub fn Frame.corner(self) -> Point { @point_at(@width, @height) }

// Shrinks the picture if any of these points is outside the window.
pub fn Frame.showing(self, points: [Point]) -> Frame {
  var extent: Point = vec2(0.0, 0.0)
  for point in points { extent = extent.max(point.abs()) }
  if extent.x <= @corner().x and extent.y <= @corner().y { return self }
  Frame { ..self, least: @least.max(extent * elbow_room) }
}

expect Frame { width: 1280.0 }.showing([vec2(-640.0, 400.0)]).scale() == 1.0
expect Frame { width: 1280.0, height: 800.0 }.corner() == vec2(640.0, 400.0)
expect Frame { width: 300.0, height: 600.0 }.pixel_at(vec2(100.0, -40.0)) == vec2(200.0, 280.0)
expect Frame { width: 300.0, height: 800.0 }.corner() == vec2(300.0, 800.0)
