import math { pi }
import vectors { vec2, vec3 }
import ./samples { Setting, Spot, scatter }
import ./space { Angle }

// The eye is 200 up, and the sun is 45 degrees up on the left. A point straight ahead at a depth of
// 800 then has its shadow at (200, 200), and at 1600 it has it at (100, 100).
fn lane_straight_ahead() -> Lane {
  from = Viewpoint { eye: vec3(0.0, 200.0, 0.0), heading: Angle(0.0), tilt: Angle(0.0) }
  Lane.of(from, Sun(-pi / 2.0, pi / 4.0), vec2(0.0, 0.0), span.any_depth) else panic("it's in view")
}

test "a shadow that's nearer the horizon puts its point further away" {
  expect lane_straight_ahead().best_depth(vec2(200.0, 200.0)).is_near(800.0, 0.001)
  expect lane_straight_ahead().best_depth(vec2(100.0, 100.0)).is_near(1600.0, 0.001)
}

test "a shadow explains nothing if it's out of reach of the lane, or up in the sky" {
  expect lane_straight_ahead().miss(vec2(212.0, 188.0)) <= reach
  expect lane_straight_ahead().miss(vec2(213.0, 187.0)) > reach
  expect lane_straight_ahead().miss(vec2(-50.0, -50.0)) > reach
}

// With the sun 45 degrees up ahead, a point this high has its shadow behind the eye at any depth.
test "a lane that's all behind the eye is none" {
  from = Viewpoint { eye: vec3(0.0, 200.0, 0.0), heading: Angle(0.0), tilt: Angle(0.0) }
  expect Lane.of(from, Sun(0.0, pi / 4.0), vec2(0.0, -800.0), span.any_depth) is none
}

test "a true shadow gives back the true depth" (setting: Setting, spot: Spot, deep: u8) {
  (from, light, point) = (setting.from(), setting.light(), spot.point())
  depths = span.above_clouds(from, point)
  depth = scatter(deep, depths.near, depths.far)
  expect from.place(point, depth).y > -0.001

  local = from.to_local(light.shadow_of(from.place(point, depth)))
  if local.z < nearest { return }
  found = Lane.of(from, light, point, depths) else panic("this shadow is in view")
  expect found.miss(project(local)) < 0.001
  expect found.best_depth(project(local)).is_near(depth, 0.001)
}
