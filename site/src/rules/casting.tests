import vectors { vec2, vec3 }
import ./space { Angle }
import ./viewpoint { Viewpoint }

// This link lies on the clouds, so it's its own shadow, and shows from (0, 200) to (60, 200).
fn explains(shadow: [(F64, F64)]) -> Bool {
  from = Viewpoint { eye: vec3(0.0, 200.0, 0.0), heading: Angle(0.0), tilt: Angle(0.0) }
  points = shadow.map(((x, y)) => vec2(x, y))
  is_explained(Sketch { from }, vec3(0.0, 0.0, 800.0), vec3(60.0, 0.0, 800.0), points)
}

test "a link is explained if both its ends and its middle are within reach" {
  expect explains([(0.0, 218.0), (15.0, 200.0), (45.0, 200.0), (60.0, 182.0)])
  expect not explains([(0.0, 218.1), (15.0, 200.0), (45.0, 200.0), (60.0, 200.0)])
  expect not explains([(0.0, 200.0), (15.0, 200.0), (45.0, 200.0), (60.0, 181.9)])
  expect not explains([(0.0, 200.0), (38.0, 200.0), (60.0, 200.0)])
}
