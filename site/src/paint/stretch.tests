import vectors { vec3 }

test "a wire is cut at a guess, and where it goes behind the eye" {
  places = [0.0, 10.0, 20.0, 30.0, -5000.0, 40.0, 50.0][..].map(z => vec3(0.0, 200.0, z))
  found = stretches(viewpoint.home, places, [false, false, true, true, true, true])
  expect found.map(it => it.is_guess) == [false, true, true]
  expect found.map(it => it.dots.map(dot => dot.place.z))
    == [[0.0, 10.0, 20.0], [20.0, 30.0], [40.0, 50.0]]
}
