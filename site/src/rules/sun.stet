// The sun is so far away that its rays are parallel.
import math { pi }
import vectors { vec2, vec3 }
import ./space { Place, Point, mix, wrapped }

// The sun stays between about 11 and 88 degrees up, since a lower one's shadows have no end.
pub const lowest = 0.2
pub const highest = 1.54

pub type Height = F64 where lowest <= it <= highest

// The angles are in radians, and the bearing is measured like a viewpoint's heading.
pub type Sun { pub readonly bearing: F64, pub readonly height: Height, pub readonly toward: Place }

pub fn Sun.new(bearing: F64, height: Height) -> Sun {
  toward = vec3(bearing.sin() * height.cos(), height.sin(), bearing.cos() * height.cos())
  Sun { bearing, height, toward }
}

// It's high over the sketcher's left shoulder, so that a shadow falls where they'd expect it.
pub const morning = Sun(-1.9, 1.22)

pub fn Sun.moved(self, around: F64, up: F64) -> Sun {
  Sun(wrapped(@bearing + around), (@height + up).clamp(lowest, highest))
}

// Where the ray that passes through a place meets the clouds.
pub fn Sun.shadow_of(self, place: Place) -> Place {
  length = place.y / @toward.y
  vec3(place.x - @toward.x * length, 0.0, place.z - @toward.z * length)
}

// The dial is the sky as it's seen from above, with the way that the sketcher faces at the top. Its
// middle is overhead, and its rim, at a radius of 1, is as low as the sun goes.
pub fn Sun.on_dial(self, heading: F64) -> Point {
  radius = (pi / 2.0 - @height) / (pi / 2.0 - lowest)
  vec2((@bearing - heading).sin(), -(@bearing - heading).cos()) * radius
}

pub fn Sun.from_dial(point: Point, heading: F64) -> Sun {
  height = mix(pi / 2.0, lowest, point.length()).clamp(lowest, highest)
  Sun(wrapped(heading + point.x.atan2(-point.y)), height)
}
