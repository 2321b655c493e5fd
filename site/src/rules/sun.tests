test "a shadow falls away from the sun, and is longer when the sun is low" {
  place = vec3(10.0, 100.0, 20.0)
  expect (Sun(pi / 2.0, pi / 4.0).shadow_of(place) - vec3(-90.0, 0.0, 20.0)).length() < 0.01
  expect (Sun(0.0, pi / 6.0).shadow_of(place) - vec3(10.0, 0.0, -153.205)).length() < 0.01
}

test "the sun can't be moved under the clouds or over the top" {
  expect morning.moved(0.0, -9.0).height == 0.2
  expect morning.moved(0.0, 9.0).height == 1.54
}

test "the dial turns with the sketcher" {
  ahead = Sun.from_dial(vec2(0.0, -5.0), 1.0)
  expect ahead.bearing.is_near(1.0, 1e-9) and ahead.height == 0.2
  expect (ahead.on_dial(1.0 + pi / 2.0) - vec2(-1.0, 0.0)).length() < 1e-9
}
