import ./draft
import ./samples { Setting, Spot }
import ./saved
import ./stroke { Stroke }
import ./sun
import ./viewpoint { home }

// An end of a line is anywhere in the picture, or is aimed at a point of an earlier wire, or some
// way along the link that follows that.
data Aim { spot: Spot, target: u16?, along: u8? }

type Change =
  | draw(setting: Setting, start: Aim, end: Aim, shadow: [Spot; 2])
  | reshadow(which: u8, shadow: [Spot; 2])
  | remove(which: u8)

// Where the target shows, if there is one and it's in the window.
fn Aim.on_wire(self, work: Sculpture, from: Viewpoint) -> Point? {
  share = @along.map(it => samples.scatter(it, 0.0, 1.0)) else 0.0
  places = work.pieces.flat_map(piece => moved_along(piece.wire.places, from, share))
  if places.is_empty() { return none }
  place = places[Int(try @target) * 157 % places.size]
  point = try from.see(place)
  if 60.0 <= from.to_local(place).z <= 6000.0 and point.length() < 700.0 { point } else { none }
}

// A link isn't painted if one of its ends is behind the eye, so nobody could aim at it.
fn moved_along(places: [Place], from: Viewpoint, share: F64) -> List<Place> {
  List.filled_by(places.size, at => {
    (start, end) = (places[at], places[min(at + 1, places.size - 1)])
    if from.see(start) is none or from.see(end) is none { start } else { start.mix(end, share) }
  })
}

fn stroke_of(spots: [Spot]) -> Stroke { Stroke.through(spots.map(spot => spot.point())) }

fn chosen_piece(work: Sculpture, which: u8) -> Piece? {
  if work.is_empty() { none } else { work.pieces[Int(which) % work.pieces.size] }
}

fn Change.make(self, edit work: Sculpture) {
  match self {
    :draw(setting, start, end, shadow) => {
      var drawn = Sketch { from: setting.from(), light: setting.light(), shadow: stroke_of(shadow) }
      (first, last) = (start.on_wire(work, drawn.from), end.on_wire(work, drawn.from))
      draft.begin_line(edit drawn, work, first else start.spot.point())
      draft.end_line(edit drawn, work, last else end.spot.point())
      if drawn.line.length() < draft.shortest_line { return }
      if first is not none { expect drawn.start_hook is not none }
      if last is not none { expect drawn.end_hook is not none }
      work.put(work.next_number(), drawn)
    }
    :reshadow(which, shadow) => {
      piece = chosen_piece(work, which) else return
      work.put(piece.number, Sketch { ..piece.wire.sketch, shadow: stroke_of(shadow) })
    }
    :remove(which) => work.remove(chosen_piece(work, which)?.number else return)
  }
}

test "whatever the pen hooks on is accepted, and comes back from a link" (changes: [Change; 10]) {
  var work = Sculpture()
  work.add(1, Sketch { line: Stroke.through([vec2(-90.0, -40.0), vec2(90.0, 120.0)]) })
  for change in changes { change.make(edit work) }
  expect saved.from_code(saved.to_code(work)) == work
}

test "any spot on a wire can be hooked from any side, and the hook is on that spot" (
  setting: Setting,
  link: u8,
  along: u8,
) {
  var work = Sculpture()
  work.add(1, Sketch {
    line: Stroke.through([vec2(-20.0, -70.0), vec2(10.0, -100.0)]),
    shadow: Stroke.through([vec2(98.0, 300.0), vec2(60.0, 60.0)]),
  })

  places = moved_along(work.places(), setting.from(), samples.scatter(along, 0.0, 1.0))
  target = places[Int(link) % places.size]
  var drawn = Sketch { from: setting.from() }
  point = drawn.from.see(target) else return
  if drawn.from.to_local(target).z < 60.0 or point.length() > 700.0 { return }
  draft.begin_line(edit drawn, work, point)
  draft.end_line(edit drawn, work, point - vec2(0.0, 90.0))
  work.add(2, drawn)
  depth = drawn.start_hook?.depth else panic("it's hooked")

  // Seen end on, a wire passes in front of itself. The grid moves a point by under 0.18.
  (nearer, aside) = (drawn.from.to_local(target).z - depth, (drawn.line.points[0] - point).length())
  is_in_front = nearer > 0.0 and aside < nearer / 100.0 + 0.18
  expect is_in_front or (work.pieces[1].wire.places[0] - target).length() < 1.5
}

test "a hook holds at the greatest depth, where rounding to the grid moves it most" {
  var work = Sculpture()
  far = Stroke.through([vec2(0.0, -200.0), vec2(90.0, -200.0)])
  work.add(1, Sketch { line: far, likely_depth: 5999.0 })

  // From here, that wire's end shows half way between the grid's points, both across and down.
  var drawn = Sketch {
    from: Viewpoint { ..home, eye: home.eye + home.to_world(vectors.vec3(0.937, 0.937, 0.0)) },
  }

  draft.begin_line(edit drawn, work, vec2(0.0, -200.0))
  draft.end_line(edit drawn, work, vec2(0.0, -300.0))
  work.add(2, drawn)
  expect 1.32 < (work.pieces[1].wire.places[0] - work.pieces[0].wire.places[0]).length() < 1.33
}

test "a wire whose hook is off its wire can't be added" {
  var work = Sculpture()
  line = Stroke.through([vec2(0.0, 0.0), vec2(90.0, 0.0)])
  work.add(1, Sketch { line, likely_depth: 700.0 })
  for (number, depth, holds) in [(1, 701.4, true), (1, 701.6, false), (2, 700.0, false)] {
    expect work.can_add(2, Sketch { line, start_hook: Hook { number, depth } }) == holds
    expect work.can_add(2, Sketch { line, end_hook: Hook { number, depth } }) == holds
  }
}

// This tries spots all along each link, and doesn't ask the sculpture.
fn gap_between(end: Place, places: [Place]) -> F64 {
  var least = F64.infinity()
  for at in 1..places.size {
    steps = ((places[at] - places[at - 1]).length() * 20.0).ceil().to_int_clamped(1, 200_000)
    if (places[at] - end).length() > F64(steps) / 20.0 + 2.0 { continue }
    for step in 0..=steps {
      least = min(least, (places[at - 1].mix(places[at], F64(step) / F64(steps)) - end).length())
    }
  }

  least
}

test "a correction moves only what hangs on that wire, and each end then holds or is loose" (
  lines: [(Setting?, Aim, Aim, [Spot; 2]); 5],
  corrections: [(u8, [Spot; 2]?); 4],
) {
  var work = Sculpture()
  work.add(1, Sketch { line: Stroke.through([vec2(-90.0, -40.0), vec2(90.0, 120.0)]) })
  usual = Setting { heading: 0, tilt: 0, eye_height: 0, sun_bearing: 0, sun_height: 0 }
  for (setting, start, end, shadow) in lines {
    Change.draw(setting else usual, start, end, shadow).make(edit work)
  }

  for (which, shadow) in corrections {
    before = copy work
    var changed: List<Int> = [chosen_piece(work, which)?.number else return]
    if shadow is some(spots) {
      Change.reshadow(which, spots).make(edit work)
    } else {
      Change.remove(which).make(edit work)
    }

    for was in before.pieces.filter(piece => piece.number != changed[0]) {
      now = work.piece(was.number) else panic("no other wire is lost")
      if changed.any(number => was.wire.sketch.hangs_on(number)) {
        changed.push(was.number)
      } else {
        expect now == was
      }

      if shadow is none { expect now.wire.places == was.wire.places }
      for end in End.all { check_end(was.wire.value, now.wire.value, end, work) }
    }

    expect saved.from_code(saved.to_code(work)) == work
  }
}

fn check_end(was: Wire, now: Wire, end: End, work: Sculpture) {
  at = was.sketch.index_of(end)
  expect (now.sketch.hook_at(end) is none) == (was.sketch.hook_at(end) is none)
  hook = now.sketch.hook_at(end) else return
  if hook.is_loose() { expect now.places[at] == was.places[at] }
  holder = work.piece(was.sketch.hook_at(end)?.number else return)?.wire.value else return
  if not hook.is_loose() { expect gap_between(now.places[at], holder.places) < 1.55 }
  if gap_between(was.places[at], holder.places) < 1.45 { expect hook == was.sketch.hook_at(end) }

  // A wire that's drawn from the same spot as another is always in line with it.
  if holder.sketch.from == was.sketch.from { expect not hook.is_loose() }
}

test "an end slides to the nearer of two spots where its line of sight meets its wire" {
  (depth, nearest) = each((760.0, 700.0), (840.0, 900.0))
  var work = Sculpture()
  crossing = [
    (-90.0, 0.0, 700.0), (90.0, 0.0, 700.0), (120.0, 60.0, 900.0), (0.0, 60.0, 900.0),
    (0.0, -60.0, 900.0),
  ]
  places = crossing[..].map(((x, y, deep)) => home.place(vec2(x, y), deep))
  line = Stroke.through(places.filter_map(place => home.see(place)))
  work.add(1, Sketch { line, likely_depth: depth })
  work.add(2, Sketch {
    line: Stroke.through([vec2(0.0, 0.0), vec2(-90.0, -90.0)]),
    start_hook: Hook { number: 1, depth },
  })

  shadow = Stroke.through(places.filter_map(place => home.see(sun.morning.shadow_of(place))))
  work.put(1, Sketch { line, shadow })
  expect work.pieces[1].wire.sketch.start_hook is some(hook)
    and hook.number == 1
    and hook.depth.is_near(nearest, 20.0)
}

test "an end slides with its wire all the way to the least depth, or the greatest" (
  setting: Setting,
  along: u8,
) {
  (from, x) = (setting.from(), samples.scatter(along, -80.0, 80.0))
  rod = Sketch { from, line: Stroke.through([vec2(-90.0, -200.0), vec2(90.0, -230.0)]) }
  var work = Sculpture(), drawn = Sketch { from }
  work.add(1, rod)
  draft.begin_line(edit drawn, work, vec2(x, -215.0))
  draft.end_line(edit drawn, work, vec2(x, -300.0))
  work.add(2, drawn)
  for likely_depth in [60.0, 6000.0] {
    work.put(1, Sketch { ..rod, likely_depth })
    expect work.pieces[1].wire.sketch.hangs_on(1)
  }
}
