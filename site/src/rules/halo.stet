// The halo is an oval on the clouds that goes all the way around the sculpture's shadow.
import vectors { Vec2, vec2 }
import ./space { Angle, Place }
import ./sun { Sun }

const smallest_radius = 70.0

// The oval is never narrower than this share of its length.
const roundness = 0.6

// The oval's axes lie across and along the sun's bearing, since a low sun stretches a shadow.
pub data Halo { bearing: Angle, middle: Vec2<F64>, radii: Vec2<F64> }

pub fn Halo.around(places: [Place], light: Sun) -> Halo? {
  bearing = Angle(light.bearing)
  shadow = places.map(place => light.shadow_of(place))
  (low, high) = try space.bounds(shadow.map(place => on_axes(bearing, place)))
  half = (high - low) / 2.0
  least = max(max(half.x, half.y) * roundness, smallest_radius)
  snug = Halo { bearing, middle: low + half, radii: half.max(vec2(least, least)) }

  // An oval of the same size as a box cuts off its corners, so it grows to take them in.
  growth = max(shadow.map(place => snug.distance(place)).max() else 1.0, 1.0)
  Halo { ..snug, radii: snug.radii * growth }
}

fn on_axes(bearing: Angle, place: Place) -> Vec2<F64> {
  (across, along) = bearing.turn_back(place.x, place.z)
  vec2(across, along)
}

// How far out a place on the clouds is. The middle is at 0, and the rings begin at 1.
pub fn Halo.distance(self, place: Place) -> F64 {
  (on_axes(@bearing, place) - @middle).over(@radii).length_squared().sqrt()
}
