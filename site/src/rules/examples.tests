test "each example comes back from its drawing in its true shape" {
  example = each(Example.balloon, :teacup, :knot)
  curves = example.curves()
  for at, piece in example.build().pieces {
    expect piece.wire.percent_guessed() == 0
    for place in piece.wire.places {
      expect curves[at].places.any(other => (other - place).length() < 25.0)
    }
  }
}

test "the balloon's hoops hang on its basket, and the handle on its cup" {
  for piece in Example.balloon.build().pieces[1..] + Example.teacup.build().pieces[1..2] {
    expect piece.wire.sketch.start_hook?.number == 1 and piece.wire.sketch.end_hook?.number == 1
  }
}

test "the knot is the only example that closes into a ring" {
  example = each(Example.balloon, :teacup, :knot)
  expect example.build().pieces.all(piece => piece.wire.sketch.is_ring == (example == :knot))
}
