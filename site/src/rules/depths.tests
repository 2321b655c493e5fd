fn solved(known: [F64?]) -> List<F64> {
  solve(known.map(best => Clue { allowed: span.any_depth, best }), 880.0).map(it => it.round())
}

expect solved([500.0, none, none, none, 900.0]) == [500.0, 600.0, 700.0, 800.0, 900.0]
expect solved([none, 500.0, none, none]) == [500.0, 500.0, 500.0, 500.0]
expect solved([none, none]) == [880.0, 880.0]
expect solved([]).is_empty()

test "a kink is smoothed, but only as far as its shadow allows" {
  level = Clue { allowed: span.any_depth, best: 500.0 }
  kink = Clue { allowed: Span { near: 580.0, far: 620.0 }, best: 600.0 }
  expect solve([level, kink, level], 880.0) == [500.0, 580.0, 500.0]
}
