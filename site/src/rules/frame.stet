// How the picture is fitted to a window.
import vectors { vec2 }
import ./space { Point }

// At least this much of the picture shows, whatever the window's shape.
const least_width = 600.0
const least_height = 800.0

// The window's size, in CSS pixels.
pub data Frame { width: F64 = least_width, height: F64 = least_height }

// How many pixels there are to a unit of the picture.
pub fn Frame.scale(self) -> F64 { min(@width / least_width, @height / least_height) }

pub fn Frame.point_at(self, x: F64, y: F64) -> Point {
  vec2(x - @width / 2.0, y - @height / 2.0) / @scale()
}

// The picture's bottom right corner.
pub fn Frame.corner(self) -> Point { @point_at(@width, @height) }

expect Frame { width: 1280.0, height: 800.0 }.corner() == vec2(640.0, 400.0)
expect Frame { width: 300.0, height: 800.0 }.corner() == vec2(300.0, 800.0)
