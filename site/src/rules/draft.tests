import vectors { vec2, vec3 }
import ./orbit { Stride }
import ./saved
import ./viewpoint { Viewpoint, home }
import ./wire { Wire }

// Two level rods, which have no shadows and so hang at these depths.
fn rods(first_y: F64, second_y: F64) -> Sculpture {
  var work = Sculpture()
  for (y, depth) in [(first_y, 1100.0), (second_y, 700.0)] {
    work.add(work.next_number(), Sketch {
      line: Stroke.through([vec2(-60.0, y), vec2(60.0, y)]),
      likely_depth: depth,
    })
  }

  work
}

// The pen goes down at `start`, is dragged through any `drags`, and is lifted at `end`.
fn line_between(
  work: Sculpture,
  from: Viewpoint,
  start: Point,
  end: Point,
  drags: [Point] = [],
) -> Sketch {
  var drawn = Sketch { from }
  begin_line(edit drawn, work, start)
  for point in drags { drawn.line.draw_to(point) }
  end_line(edit drawn, work, end)
  drawn
}

fn touches(place: space.Place, work: Sculpture, index: Int) -> Bool {
  work.pieces[index].wire.places.any(other => (other - place).length() < 0.5)
}

test "an end hooks onto a wire that's near it, and not onto one that's further off" {
  drawn = line_between(rods(-200.0, 0.0), home, vec2(0.0, -190.0), vec2(0.0, -16.0))
  expect drawn.start_hook?.number == 1 and drawn.line.points[0].y == -200.0
  expect drawn.end_hook is none and drawn.line.points.last() == vec2(0.0, -16.0)
}

test "where two wires overlap, the nearer one is hooked" {
  expect line_between(rods(0.0, 1.0), home, vec2(0.0, 0.0), vec2(0.0, 90.0)).start_hook?.number == 2
}

test "a wire that's drawn from the side touches both its hooks, even with a shadow that disagrees" {
  work = rods(-200.0, 0.0)
  from = orbit.walk(home, vec3(0.0, 300.0, 0.0), Stride { left: 1.0, up: 0.2 })
  ends = work.pieces.filter_map(piece => from.see(piece.wire.places[4]))
  var drawn = line_between(work, from, ends[0], ends[1])
  drawn.shadow = Stroke.through([vec2(-300.0, 330.0), vec2(300.0, 330.0)])
  places = Wire(drawn).places
  expect touches(places[0], work, 0) and touches(places[places.size - 1], work, 1)
}

test "with no shadow, a wire runs evenly from one hook's depth to the other's" {
  places = Wire(line_between(rods(-208.0, 0.0), home, vec2(-60.0, -208.0), vec2(-60.0, 0.0))).places
  expect places.size == 33 and home.to_local(places[8]).z.is_near(1000.0, 0.01)
}

test "a short wire between two distant hooks is as steep as it needs, all the way along" {
  places = Wire(line_between(rods(-26.0, 0.0), home, vec2(-60.0, -26.0), vec2(-60.0, 0.0))).places
  expect places.map(place => home.to_local(place).z.round())
    == [1100.0, 1000.0, 900.0, 800.0, 700.0]
}

test "a wire isn't hooked where it shows outside the picture, since no line can end there" {
  aside = Viewpoint { ..home, eye: home.eye - vec3(7100.0, 0.0, 0.0) }
  work = rods(0.0, 0.0)
  point = aside.see(work.pieces[1].wire.places[0]) else panic("it's ahead")
  expect point.x > 8014.0 and perches.best_near(work, aside, point) is none
}

test "a line that runs out before it gets to a wire isn't hooked onto it" {
  var drawn = Sketch {
    line: Stroke.through(List.filled_by(20, n => vec2(F64(n % 2) * 600.0, -300.0))),
  }

  end_line(edit drawn, rods(-200.0, 0.0), vec2(0.0, 0.0))
  expect drawn.line.is_full() and drawn.end_hook is none
}

test "a wire bends from its hook toward a shadow that disagrees, and the bend is a guess" {
  var drawn = line_between(rods(-100.0, 100.0), home, vec2(60.0, -100.0), vec2(300.0, -100.0))
  drawn.shadow = Stroke.through([vec2(100.0, 330.0), vec2(450.0, 330.0)])
  bent = Wire(drawn)
  expect not bent.guesses[..8].has(false) and not bent.guesses[20..].has(true)
}

// From an eye that's 90 up, the clouds are at the least depth 1200 below the picture's middle.
test "a pen that's dragged far below a low eye's window doesn't draw under the clouds" {
  from = Viewpoint { ..home, eye: vec3(0.0, 90.0, -860.0), tilt: space.Angle(0.0) }
  var work = Sculpture()
  var current = Draft {
    kind: :new_line,
    number: 1,
    sketch: Sketch { from },
    step: :drawing_line(Stroke()),
  }

  begin_line(edit current.sketch, work, vec2(0.0, each(300.0, 1500.0)))
  for y in [1100.0, 1199.0, 1500.0] { current.draw_to(vec2(0.0, y)) }
  end_line(edit current.sketch, work, vec2(0.0, 1600.0))
  work.add(1, current.sketch)
  expect work.latest_sketch().line.points.last() == vec2(0.0, 1199.0)
  expect work.places().all(place => place.y > -0.001)
}

test "an unhooked line is just what it would have been if that end had missed the wire" {
  (work, end) = (rods(-200.0, 0.0), each(End.start, :end))
  (start, finish) = each(
    (vec2(0.0, -200.0), vec2(0.0, 0.0)),
    (vec2(0.0, -200.0), vec2(0.0, -90.0)),
    (vec2(0.0, -90.0), vec2(0.0, 0.0)),
  )
  hooked = line_between(work, home, start, finish)

  // The rods are 1100 and 700 deep, and the middle of their box is half way between.
  other = if end == :start { hooked.end_hook } else { hooked.start_hook }
  free = unhooked(hooked, end, work, 3)
  expect free.line == hooked.line and free.hook_at(end) is none
  expect Wire(free).places
    .all(place => home.to_local(place).z.is_near(other?.depth else 900.0, 0.01))

  // It makes no difference whether the wire had been added, or what came after it.
  var later = copy work
  later.add(3, hooked)
  later.add(4, Sketch { line: hooked.line, likely_depth: 300.0 })
  expect unhooked(hooked, end, later, 3) == free
}

test "a new shadow frees a loose end, and leaves a hooked one hooked" {
  var work = rods(-200.0, 0.0)
  work.add(3, line_between(work, home, vec2(0.0, -200.0), vec2(0.0, 0.0)))
  work.remove(each(1, 2))
  piece = work.pieces[1]
  afresh = for_new_shadow(piece, work)
  expect piece.wire.sketch.loose_ends().size == 1 and afresh.loose_ends() == []
  expect afresh.held_ends().size == 1 and afresh.hangs_on(work.pieces[0].number)
}

test "a line closes if it ends within 14 of its start, having been 30 away" {
  (furthest, end, is_ring) =
    each((30.0, 14.0, true), (30.0, 0.0, true), (29.75, 5.0, false), (90.0, 14.25, false))
  path: List<Point> = [vec2(0.0, 0.0), vec2(furthest, 0.0), vec2(0.0, end)]
  drawn = line_between(Sculpture(), home, path[0], path[2], drags: path[1..])
  expect drawn.is_ring == is_ring
  expect drawn.line.points.last() == vec2(0.0, if is_ring { 0.0 } else { end })
}

test "closing wins over a hook, and only an end that's too far to close is hooked" {
  (start, end, hooks) = each(
    (vec2(0.0, -16.0), vec2(0.0, -3.0), 0),
    (vec2(0.0, -9.0), vec2(12.0, 3.0), 1),
    (vec2(0.0, -9.0), vec2(12.0, -9.0), 2),
  )
  drags: List<Point> = [vec2(0.0, -90.0), vec2(50.0, -90.0), end]
  drawn = line_between(rods(-200.0, 0.0), home, start, end, drags: drags)
  expect drawn.held_ends() == End.all[..hooks] and drawn.is_ring == (hooks < 2)
}

test "a line that runs out before it gets back to its start isn't a ring" {
  path = List.filled_by(21, n => vec2(F64(n % 2) * 600.0, -300.0))
  drawn = line_between(Sculpture(), home, path[0], path[20], drags: path[1..])
  expect not drawn.is_ring and drawn.line == Stroke.through(path)
}

fn is_joined_at(hung: Wire, depth: F64) -> Bool {
  hung.place_at(:start) == hung.place_at(:end)
    and home.to_local(hung.place_at(:end)).z.is_near(depth, 0.01)
}

test "a ring slides with its holder, comes loose and is freed, and is closed all along" {
  var work = rods(-200.0, 0.0)
  path: List<Point> = [vec2(0.0, 0.0), vec2(0.0, -90.0), vec2(50.0, -90.0), vec2(5.0, -5.0)]
  work.add(3, line_between(work, home, path[0], path[3], drags: path[1..]))
  expect is_joined_at(work.pieces[2].wire.value, 700.0)
  work.put(2, Sketch { ..work.pieces[1].wire.sketch, likely_depth: 500.0 })
  expect is_joined_at(work.pieces[2].wire.value, 500.0)
  work.remove(2)
  expect is_joined_at(work.pieces[1].wire.value, 500.0)
  expect work.pieces[1].wire.sketch.loose_ends() == [:start]
  expect saved.from_code(saved.to_code(work)) == work
  expect is_joined_at(Wire(for_new_shadow(work.pieces[1], work)), 1100.0)
}
