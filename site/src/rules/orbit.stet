// Walking around the sculpture. Its middle is the pivot, which keeps its place in the picture.
import vectors { vec2, vec3 }
import ./sculpture { Sculpture }
import ./sketch
import ./space { Angle, Place, mix, wrapped }
import ./viewpoint { Viewpoint, can_stand_at, home }

const least_tilt = -0.15
const greatest_tilt = 1.45
const closest = 300.0
const furthest = 4000.0

// An empty sky's pivot has to stay put, or no step would bring the eye any nearer to a limit.
const empty_pivot = home.place(vec2(0.0, 0.0), sketch.usual_depth)

pub fn pivot_of(work: Sculpture, from: Viewpoint) -> Place {
  if not work.is_empty() { return work.middle(from) }

  // The last wire may have left the eye past that, where a step away from it would go forward.
  if from.to_local(empty_pivot).z >= closest {
    empty_pivot
  } else {
    from.place(vec2(0.0, 0.0), closest)
  }
}

// `offset` is where the pivot is, in the viewer's own axes.
data Orbit { heading: F64, tilt: F64, offset: Place }

fn Orbit.of(from: Viewpoint, pivot: Place) -> Orbit {
  Orbit { heading: from.heading.radians, tilt: from.tilt.radians, offset: from.to_local(pivot) }
}

// An eye that would sink into the clouds skims along above them.
fn Orbit.around(self, pivot: Place) -> Viewpoint? {
  facing = Viewpoint { ..home, heading: Angle(wrapped(@heading)), tilt: Angle(@tilt) }
  ideal = pivot - facing.to_world(@offset)
  eye = vec3(ideal.x, max(ideal.y, viewpoint.lowest_eye), ideal.z)
  if can_stand_at(eye) { Viewpoint { ..facing, eye } } else { none }
}

// A move to the left and upward, in radians, which brings the pivot `zoom` times as near.
pub data Stride { left: F64 = 0.0, up: F64 = 0.0, zoom: F64 = 1.0 }

pub fn walk(from: Viewpoint, pivot: Place, step: Stride) -> Viewpoint {
  before = Orbit.of(from, pivot)
  distance = max(before.offset.length(), 1.0)

  // A sculpture can be drawn outside these limits, and the view mustn't jump when it's first moved.
  wanted = (distance / step.zoom).clamp(min(closest, distance), max(furthest, distance))
  is_grounded = from.eye.y < viewpoint.lowest_eye + 0.001 and step.up < 0.0
  after = Orbit {
    heading: before.heading + step.left,
    tilt: if is_grounded {
      before.tilt
    } else {
      (before.tilt + step.up).clamp(least_tilt, greatest_tilt)
    },
    offset: before.offset * (wanted / distance),
  }

  after.around(pivot) else from
}

// A viewpoint on the shorter way round from one to another. At a share of 1, it's exactly `to`.
pub fn between(from: Viewpoint, to: Viewpoint, pivot: Place, share: F64) -> Viewpoint {
  claim if share >= 1.0 { identical(result, to) }

  if share >= 1.0 { return to }
  (start, end) = (Orbit.of(from, pivot), Orbit.of(to, pivot))
  part_way = Orbit {
    heading: start.heading + wrapped(end.heading - start.heading) * share,
    tilt: mix(start.tilt, end.tilt, share),
    offset: start.offset.mix(end.offset, share),
  }

  part_way.around(pivot) else to
}
