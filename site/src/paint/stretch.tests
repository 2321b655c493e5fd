import vectors { vec3 }

test "a wire is cut at a guess, and where it goes behind the eye" {
  places = [0.0, 10.0, 20.0, 30.0, -5000.0, 40.0, 50.0][..].map(z => vec3(0.0, 200.0, z))
  found = stretches(viewpoint.home, places, [false, false, true, true, true, true])
  expect found.map(it => it.is_guess) == [false, true, true]
  expect found.map(it => it.dots.map(dot => dot.place.z))
    == [[0.0, 10.0, 20.0], [20.0, 30.0], [40.0, 50.0]]
}

test "each link that's in view is painted once, and as a guess only if it is one" {
  for code in 0..512 {
    bits = List.filled_by(9, at => (code >> at) % 2 == 1)
    (hidden, guesses) = (bits[..5], bits[5..])
    places = List.filled_by(5, at => vec3(F64(at), 200.0, if hidden[at] { -5000.0 } else { 0.0 }))
    painted = stretches(viewpoint.home, places, guesses).flat_map(it => {
      List.filled_by(
        it.dots.size - 1,
        at => (it.dots[at].place, it.dots[at + 1].place, it.is_guess),
      )
    })

    in_view = [0, 1, 2, 3][..].filter(at => not hidden[at] and not hidden[at + 1])
    expect painted == in_view.map(at => (places[at], places[at + 1], guesses[at]))
  }
}
