import math { pi }
import vectors { vec3 }
import ./samples { Setting }

expect Halo.around([], sun.morning) is none

test "the halo is centered on the shadow, and begins at its ends" {
  pole = [vec3(0.0, 0.0, 0.0), vec3(0.0, 400.0, 0.0)]
  found = Halo.around(pole, Sun(pi / 2.0, pi / 4.0)) else panic("there's a shadow")
  expect found.distance(vec3(-200.0, 0.0, 0.0)) < 0.001
  expect found.distance(vec3(-400.0, 0.0, 0.0)).is_near(1.0, 0.001)
  expect found.distance(vec3(-200.0, 0.0, 120.0)).is_near(1.0, 0.001)
}

test "all of any shadow is inside its halo" (setting: Setting, corners: [(i16, u8, i16)]) {
  places = corners.map(((x, y, z)) => vec3(F64(x), F64(y) * 3.0, F64(z)))
  found = Halo.around(places, setting.light()) else return
  expect places.all(place => found.distance(setting.light().shadow_of(place)) <= 1.000001)
}
