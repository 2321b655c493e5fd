// Where the sketcher stands, and how the world looks from there.
import vectors { vec2, vec3 }
import ./space { Angle, Place, Point }

// At this depth, a unit of the world is as large as a unit of the picture.
pub const focal_length = 800.0

// A wire hangs between these depths.
pub const nearest = 60.0
pub const farthest = 6000.0

pub const lowest_eye = 90.0

pub type Depth = F64 where nearest <= it <= farthest

// These two limits are far beyond any screen or any walk. They keep rounding errors small.
pub fn is_in_picture(point: Point) -> Bool { point.x.abs() <= 8000.0 and point.y.abs() <= 8000.0 }

pub fn can_stand_at(eye: Place) -> Bool {
  eye.x.abs() <= 1e5 and lowest_eye <= eye.y <= 1e5 and eye.z.abs() <= 1e5
}

// A heading of 0 looks along z, and a larger one looks further right. A positive tilt looks down.
pub data Viewpoint { eye: Place, heading: Angle, tilt: Angle } where can_stand_at(eye)

pub const home = Viewpoint { eye: vec3(0.0, 380.0, -860.0), heading: Angle(0.0), tilt: Angle(0.19) }

// Turns a direction from the viewer's own axes, which are right, up and ahead, to the world's.
pub fn Viewpoint.to_world(self, local: Place) -> Place {
  (ahead, y) = @tilt.turn(local.z, local.y)
  (x, z) = @heading.turn(local.x, ahead)
  vec3(x, y, z)
}

// How far a place is to the right of the eye, above it and ahead of it. The last is its depth.
pub fn Viewpoint.to_local(self, place: Place) -> Place {
  (x, ahead) = @heading.turn_back(place.x - @eye.x, place.z - @eye.z)
  (z, y) = @tilt.turn_back(ahead, place.y - @eye.y)
  vec3(x, y, z)
}

// Where a place that's given in the viewer's own axes falls in the picture.
pub fn project(local: Place) -> Point {
  vec2(local.x / local.z * focal_length, -local.y / local.z * focal_length)
}

fn unproject(point: Point, depth: F64) -> Place {
  vec3(point.x / focal_length * depth, -point.y / focal_length * depth, depth)
}

// The line of sight through a point, as the step that adds 1 to the depth.
pub fn Viewpoint.sight(self, point: Point) -> Place { @to_world(unproject(point, 1.0)) }

// The place that lies behind a point of the picture, at this depth.
pub fn Viewpoint.place(self, point: Point, depth: F64) -> Place {
  @eye + @to_world(unproject(point, depth))
}

// Where a place shows in the picture, or none if it's behind the eye or almost touching it.
pub fn Viewpoint.see(self, place: Place) -> Point? {
  local = @to_local(place)
  if local.z >= nearest / 2.0 { project(local) } else { none }
}

// The place between two others that shows closest to a point. It's none unless both can be seen.
pub fn Viewpoint.pick_between(self, start: Place, end: Place, point: Point) -> Place? {
  share = space.share_beside(try @see(start), try @see(end), point).clamp(0.0, 1.0)

  // Perspective squeezes the far part, so half way along in the picture isn't half way there.
  weight = share * @to_local(start).z
  start.mix(end, weight / (weight + (1.0 - share) * @to_local(end).z))
}

// Whether a place shows at this point, to a hundredth of a unit.
pub fn Viewpoint.sees_at(self, place: Place, point: Point) -> Bool {
  seen = @see(place) else return false
  (seen.x - point.x).abs() <= 0.01 and (seen.y - point.y).abs() <= 0.01
}

pub proof fn sees_at_equal(from: Viewpoint, place: Place, point: Point, twin: Point) {
  require from.sees_at(place, point), point == twin
  claim from.sees_at(place, twin)
}

// Whatever depth a point is given, it still shows where it was drawn.
pub proof fn depth_is_invisible(from: Viewpoint, point: Point, depth: Depth) {
  require is_in_picture(point)
  claim from.sees_at(from.place(point, depth), point)

  local = unproject(point, depth)
  prove local.x.abs() <= 7e4 and local.y.abs() <= 7e4
  round_trip(from, local)
  projects_back(point, depth, from.to_local(from.place(point, depth)))
}

spec fn are_close(a: Place, b: Place) -> Bool {
  (a.x - b.x).abs() <= 1e-5 and (a.y - b.y).abs() <= 1e-5 and (a.z - b.z).abs() <= 1e-5
}

proof fn round_trip(from: Viewpoint, local: Place) {
  require local.x.abs() <= 7e4, local.y.abs() <= 7e4, local.z.abs() <= 7e4
  claim are_close(from.to_local(from.eye + from.to_world(local)), local)

  ahead = from.tilt.turn(local.z, local.y).0
  offset = from.eye + from.to_world(local) - from.eye
  space.turns_back(from.heading, local.x, ahead, offset.x, offset.z, 1e-7)
  ahead_again = from.heading.turn_back(offset.x, offset.z).1
  space.turns_back(from.tilt, local.z, local.y, ahead_again, offset.y, 1e-6)
}

proof fn projects_back(point: Point, depth: Depth, local: Place) {
  require is_in_picture(point), are_close(local, unproject(point, depth))
  claim local.z >= nearest / 2.0
  claim (project(local).x - point.x).abs() <= 0.01
  claim (project(local).y - point.y).abs() <= 0.01
}
