test "a quick move is filled in, and its corner is kept" {
  stroke = Stroke.through([vec2(0.0, 0.0), vec2(12.0, 0.0), vec2(12.0, 5.0)])
  expect stroke.points == [vec2(0.0, 0.0), vec2(6.0, 0.0), vec2(12.0, 0.0), vec2(12.0, 5.0)]
  expect stroke.length() == 17.0
}

test "a slow move adds few points, and still ends where the pen did" {
  stroke = Stroke.through(List.filled_by(11, x => vec2(F64(x), 0.0)))
  expect stroke.points.map(point => point.x) == [0.0, 4.0, 8.0, 10.0]
}

test "a stroke stops when it's full" {
  stroke = Stroke.through(List.filled_by(20, n => vec2(F64(n % 2) * 600.0, F64(n))))
  expect stroke.is_full() and stroke.size() == 800
}
