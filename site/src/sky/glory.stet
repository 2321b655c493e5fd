// The halo's colors. Like the glory around a plane's shadow, it has a bright middle, and then rings
// that run from blue on the inside to red on the outside, each set fainter than the last.
import vectors { vec3 }
import ../rules/space { mix }
import ./daylight { Color }

data Ring { distance: F64, color: Color, opacity: F64 }

const white: Color = vec3(255.0, 252.0, 238.0)
const blue: Color = vec3(130.0, 178.0, 255.0)
const green: Color = vec3(150.0, 240.0, 200.0)
const gold: Color = vec3(255.0, 234.0, 140.0)
const red: Color = vec3(255.0, 150.0, 140.0)
const violet: Color = vec3(196.0, 150.0, 240.0)

pub const outer_edge = 1.75

const rings: List<Ring> = [
  Ring { distance: 0.0, color: white, opacity: 0.62 },
  Ring { distance: 1.0, color: white, opacity: 0.46 },
  Ring { distance: 1.12, color: blue, opacity: 0.3 },
  Ring { distance: 1.19, color: green, opacity: 0.38 },
  Ring { distance: 1.26, color: gold, opacity: 0.56 },
  Ring { distance: 1.34, color: red, opacity: 0.38 },
  Ring { distance: 1.42, color: violet, opacity: 0.2 },
  Ring { distance: 1.52, color: green, opacity: 0.15 },
  Ring { distance: 1.62, color: red, opacity: 0.13 },
  Ring { distance: outer_edge, color: violet, opacity: 0.0 },
]

// The color of cloud that's this far out from the halo's middle.
pub fn tint(cloud: Color, distance: F64) -> Color {
  next = rings.find_where(ring => ring.distance > distance) else return cloud
  (inner, outer) = (rings[next - 1], rings[next])
  share = (distance - inner.distance) / (outer.distance - inner.distance)
  cloud.mix(inner.color.mix(outer.color, share), mix(inner.opacity, outer.opacity, share))
}
