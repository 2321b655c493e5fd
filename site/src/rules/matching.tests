test "lawful matches are kept, even where another would be closer" {
  expect settle([[0.9, 0.0], [0.0, 0.9]], [0, 1]) == [0, 1]
}

test "a match that doubles back becomes a guess" {
  expect settle([[9.0, 0.0], [0.0, 9.0]], [1, 0]) == [1, none]
}

test "a match that's out of reach, or isn't on the shadow, becomes a guess" {
  expect settle([[1.01], [9.0], [9.0], [F64.nan()]], [0, 7, -1, 0]) == [none, none, none, none]
}

test "a needless guess gets the closest point that's in turn" {
  misses: List<Misses> = [[9.0, 0.0, 9.0, 9.0], [0.0, 0.8, 0.3, 0.6], [9.0, 9.0, 9.0, 0.0]]
  expect settle(misses, [1, none, 3]) == [1, 2, 3]
}

test "with no shadow, everything is a guess" {
  expect settle([[], []], [none, none]) == [none, none]
}
