test "a quick move is filled in, and its corner is kept" {
  stroke = Stroke.through([vec2(0.0, 0.0), vec2(12.0, 0.0), vec2(12.0, 5.0)])
  expect stroke.points == [vec2(0.0, 0.0), vec2(6.0, 0.0), vec2(12.0, 0.0), vec2(12.0, 5.0)]
  expect stroke.length() == 17.0
}

test "a slow move adds few points, and still ends where the pen did" {
  stroke = Stroke.through(List.filled_by(11, x => vec2(F64(x), 0.0)))
  expect stroke.points.map(point => point.x) == [0.0, 4.0, 8.0, 10.0]
}

test "a stroke stops when it's full" {
  stroke = Stroke.through(List.filled_by(20, n => vec2(F64(n % 2) * 600.0, F64(n))))
  expect stroke.is_full() and stroke.size() == 800
}

fn distance_to_path(point: Point, path: [Point]) -> F64 {
  var least = F64.infinity()
  for at in 1..path.size {
    along = path[at] - path[at - 1]
    share = (point - path[at - 1]).dot(along) / max(along.length_squared(), 1e-9)
    least = min(least, (path[at - 1] + along * share.clamp(0.0, 1.0) - point).length())
  }

  least
}

// A move of under 4 is skipped, and the grid moves a point by under 0.18.
test "a stroke goes wherever the pen did, and nowhere else" (moves: [(i8, i8); 12]) {
  var path: List<Point> = [vec2(-30.1, 20.3)]
  for (x, y) in moves { path.push(path[path.size - 1] + vec2(F64(x), F64(y)) * 0.7) }
  points = Stroke.through(path).points
  expect (points[0] - path[0]).length() < 0.18
  expect (points[points.size - 1] - path[12]).length() < 0.18
  expect path.all(pen => points.any(point => (point - pen).length() < 4.18))
  expect points.all(point => distance_to_path(point, path) < 4.18)
}
