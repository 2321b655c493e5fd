import ./draft
import ./samples { Setting, Spot }
import ./saved
import ./stroke { Stroke }
import ./viewpoint { home }

// An end of a line is anywhere in the picture, or is aimed at a point of an earlier wire, or some
// way along the link that follows that.
data Aim { spot: Spot, target: u16?, along: u8? }

type Change =
  | draw(setting: Setting, start: Aim, end: Aim, shadow: [Spot; 2])
  | reshadow(which: u8, shadow: [Spot; 2])
  | remove(which: u8)

// Where the target shows, if there is one and it's in the window.
fn Aim.on_wire(self, work: Sculpture, from: Viewpoint) -> Point? {
  share = @along.map(it => samples.scatter(it, 0.0, 1.0)) else 0.0
  places = work.pieces.flat_map(piece => moved_along(piece.wire.places, from, share))
  if places.is_empty() { return none }
  place = places[Int(try @target) * 157 % places.size]
  point = try from.see(place)
  if 60.0 <= from.to_local(place).z <= 6000.0 and point.length() < 700.0 { point } else { none }
}

// A link isn't painted if one of its ends is behind the eye, so nobody could aim at it.
fn moved_along(places: [Place], from: Viewpoint, share: F64) -> List<Place> {
  List.filled_by(places.size, at => {
    (start, end) = (places[at], places[min(at + 1, places.size - 1)])
    if from.see(start) is none or from.see(end) is none { start } else { start.mix(end, share) }
  })
}

fn stroke_of(spots: [Spot]) -> Stroke { Stroke.through(spots.map(spot => spot.point())) }

fn free_piece(work: Sculpture, which: u8) -> Piece? {
  free = work.pieces.filter(piece => not work.is_load_bearing(piece.number))
  if free.is_empty() { none } else { free[Int(which) % free.size] }
}

fn Change.make(self, edit work: Sculpture) {
  match self {
    :draw(setting, start, end, shadow) => {
      var drawn = Sketch { from: setting.from(), light: setting.light(), shadow: stroke_of(shadow) }
      (first, last) = (start.on_wire(work, drawn.from), end.on_wire(work, drawn.from))
      draft.begin_line(edit drawn, work, first else start.spot.point())
      draft.end_line(edit drawn, work, last else end.spot.point())
      if drawn.line.length() < draft.shortest_line { return }
      if first is not none { expect drawn.start_hook is not none }
      if last is not none { expect drawn.end_hook is not none }
      work.put(work.next_number(), drawn)
    }
    :reshadow(which, shadow) => {
      piece = free_piece(work, which) else return
      work.put(piece.number, Sketch { ..piece.wire.sketch, shadow: stroke_of(shadow) })
    }
    :remove(which) => work.remove(free_piece(work, which)?.number else return)
  }
}

test "whatever the pen hooks on is accepted, and comes back from a link" (changes: [Change; 10]) {
  var work = Sculpture()
  work.add(1, Sketch { line: Stroke.through([vec2(-90.0, -40.0), vec2(90.0, 120.0)]) })
  for change in changes { change.make(edit work) }
  expect saved.from_code(saved.to_code(work)) == work
}

test "any spot on a wire can be hooked from any side, and the hook is on that spot" (
  setting: Setting,
  link: u8,
  along: u8,
) {
  var work = Sculpture()
  work.add(1, Sketch {
    line: Stroke.through([vec2(-20.0, -70.0), vec2(10.0, -100.0)]),
    shadow: Stroke.through([vec2(98.0, 300.0), vec2(60.0, 60.0)]),
  })

  places = moved_along(work.places(), setting.from(), samples.scatter(along, 0.0, 1.0))
  target = places[Int(link) % places.size]
  var drawn = Sketch { from: setting.from() }
  point = drawn.from.see(target) else return
  if drawn.from.to_local(target).z < 60.0 or point.length() > 700.0 { return }
  draft.begin_line(edit drawn, work, point)
  draft.end_line(edit drawn, work, point - vec2(0.0, 90.0))
  work.add(2, drawn)
  depth = drawn.start_hook?.depth else panic("it's hooked")

  // Seen end on, a wire passes in front of itself. The grid moves a point by under 0.18.
  (nearer, aside) = (drawn.from.to_local(target).z - depth, (drawn.line.points[0] - point).length())
  is_in_front = nearer > 0.0 and aside < nearer / 100.0 + 0.18
  expect is_in_front or (work.pieces[1].wire.places[0] - target).length() < 1.5
}

test "a hook holds at the greatest depth, where rounding to the grid moves it most" {
  var work = Sculpture()
  far = Stroke.through([vec2(0.0, -200.0), vec2(90.0, -200.0)])
  work.add(1, Sketch { line: far, likely_depth: 5999.0 })

  // From here, that wire's end shows half way between the grid's points, both across and down.
  var drawn = Sketch {
    from: Viewpoint { ..home, eye: home.eye + home.to_world(vectors.vec3(0.937, 0.937, 0.0)) },
  }

  draft.begin_line(edit drawn, work, vec2(0.0, -200.0))
  draft.end_line(edit drawn, work, vec2(0.0, -300.0))
  work.add(2, drawn)
  expect 1.32 < (work.pieces[1].wire.places[0] - work.pieces[0].wire.places[0]).length() < 1.33
}

test "a wire whose hook is off its wire can't be added" {
  var work = Sculpture()
  line = Stroke.through([vec2(0.0, 0.0), vec2(90.0, 0.0)])
  work.add(1, Sketch { line, likely_depth: 700.0 })
  for (number, depth, holds) in [(1, 701.4, true), (1, 701.6, false), (2, 700.0, false)] {
    expect work.can_add(2, Sketch { line, start_hook: Hook { number, depth } }) == holds
    expect work.can_add(2, Sketch { line, end_hook: Hook { number, depth } }) == holds
  }
}
