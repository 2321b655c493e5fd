import math { pi }

const level = Viewpoint { eye: vec3(0.0, 100.0, 0.0), heading: Angle(0.0), tilt: Angle(0.0) }

test "a place twice as far away shows half as far from the middle" {
  expect level.see(vec3(100.0, 150.0, 800.0)) == vec2(100.0, -50.0)
  expect level.see(vec3(100.0, 150.0, 1600.0)) == vec2(50.0, -25.0)
}

test "a place behind the eye isn't seen" { expect level.see(vec3(0.0, 100.0, -800.0)) is none }

test "a heading looks to the right, and a tilt looks down" {
  turned = Viewpoint { ..level, heading: Angle(pi / 2.0) }
  expect turned.sees_at(vec3(800.0, 100.0, -40.0), vec2(40.0, 0.0))

  tilted = Viewpoint { ..level, tilt: Angle(pi / 4.0) }
  expect tilted.sees_at(vec3(0.0, 0.0, 100.0), vec2(0.0, 0.0))
}
