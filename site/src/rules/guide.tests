import ./stroke { Stroke }

// A letter Z, with 50 links along its top, and a shadow that goes with it.
const zigzag = Stroke.through([
  vec2(-200.0, -160.0), vec2(120.0, -160.0), vec2(-180.0, -80.0), vec2(130.0, -80.0),
])

fn guide_after(shadow: [Point]) -> Guide {
  Guide(Sketch { line: zigzag, shadow: Stroke.through(shadow) })
}

test "a zigzag's shadow has to turn under each corner" {
  found = guide_after([])
  expect found.stops.map(stop => stop.landmark) == [:start, :turn, :turn, :end]
  expect found.stops.map(stop => zigzag.points[stop.at].x) == [-200.0, 120.0, -180.0, 130.0]
  expect found.next.landmark == :start and found.tip is none and not found.explained.has(true)
}

test "a wobble isn't a turn" {
  line = Stroke.through([vec2(0.0, 0.0), vec2(100.0, 0.0), vec2(90.0, 0.0), vec2(200.0, 0.0)])
  expect Guide(Sketch { line }).stops.map(stop => stop.landmark) == [:start, :end]
}

test "the guide moves on as the shadow reaches each stop" {
  half_way = guide_after([vec2(-75.0, 140.0), vec2(60.0, 140.0)])
  expect half_way.next == half_way.stops[1]
  expect half_way.tip is some(22..=26)
  expect half_way.explained[20] and not half_way.explained[32..].has(true)

  turned = guide_after([vec2(-75.0, 140.0), vec2(210.0, 140.0), vec2(100.0, 170.0)])
  expect turned.next == turned.stops[2]
}

test "a shadow that's begun at the far end is guided backward" {
  found = guide_after([vec2(215.0, 200.0), vec2(60.0, 200.0)])
  expect found.next == found.stops[2] and not found.explained[0]
}

test "a signpost slides up its ray to stay in a narrow window" {
  drawn = Sketch { line: zigzag }
  (help, phone) = (Guide(drawn), Frame { width: 360.0, height: 720.0 })
  expect help.signpost(drawn, help.stops[1], Frame { width: 1280.0 }) is some(wide)
    and wide.x > 200.0
  point = help.signpost(drawn, help.stops[1], phone) else panic("the ray is in view")
  expect 170.0 < point.x < 184.0
  expect help.lanes[help.stops[1].at] is some(path) and path.miss(point) < 0.001
}

test "a hairpin's shadow that's begun at the far end is guided backward all the way" {
  line = Stroke.through([vec2(-57.0, -5.0), vec2(149.0, -55.0), vec2(-101.0, -25.0)])
  shadow = Stroke.through([vec2(-40.0, 131.0), vec2(223.0, 195.0), vec2(36.0, 239.0)]).points
  guides = List.filled_by(shadow.size, at => {
    Guide(Sketch { line, shadow: Stroke.through(shadow[..at + 1]) })
  })

  // The line turns at its point 33. There's no tip for a moment, while the pen goes round that.
  (stops, tips) = (guides.map(it => it.next.at), guides.filter_map(it => it.tip))
  expect stops[0] == 33 and stops.last() == 0 and stops.reversed() == stops.sorted()
  expect tips[0] == line.size() - 1 and tips.last() == 0 and tips.reversed() == tips.sorted()
}
