import ./draft
import ./samples { Setting, Spot }

data Drawing { setting: Setting, start: Spot, end: Spot, shadow: [Spot; 2]?, metal: Metal }

fn sculpture_of(drawings: [Drawing]) -> Sculpture {
  var work = Sculpture()
  for it in drawings {
    var drawn = Sketch { from: it.setting.from(), light: it.setting.light(), metal: it.metal }
    draft.begin_line(edit drawn, work, it.start.point())
    draft.end_line(edit drawn, work, it.end.point())
    if it.shadow is some(spots) {
      drawn.shadow = Stroke.through(spots[..].map(spot => spot.point()))
    }

    if work.can_add(work.next_number(), drawn) { work.add(work.next_number(), drawn) }
  }

  work
}

test "a sculpture comes back exactly as it was" (drawings: [Drawing; 3]) {
  work = sculpture_of(drawings)
  expect from_code(to_code(work)) == work
}

fn Sculpture.has_wire_hanging_on(self, number: Int) -> Bool {
  @pieces.any(piece => piece.wire.sketch.hangs_on(number))
}

// The third wire hangs on the second, and the first is apart from both.
fn chain() -> Sculpture {
  setting = Setting { heading: 0, tilt: 0, eye_height: 0, sun_bearing: 0, sun_height: 0 }
  ends = [
    (Spot { x: 1, y: 1 }, Spot { x: 1, y: 2 }),
    (Spot { x: 0, y: 0 }, Spot { x: 2, y: 0 }),
    (Spot { x: 2, y: 0 }, Spot { x: 2, y: 1 }),
  ]
  sculpture_of(ends[..].map(((start, end)) => Drawing {
    setting,
    start,
    end,
    shadow: none,
    metal: :iron,
  }))
}

test "a hook still names its wire after an earlier one is removed" {
  var work = chain()
  work.remove(1)
  again = from_code(to_code(work)) else panic("it was just saved")
  expect again == work and again.pieces.map(piece => piece.number) == [2, 3]
  expect again.has_wire_hanging_on(2) and not again.has_wire_hanging_on(3)
}

test "no two wires share a number, whatever a link says" {
  var kept = Saved.of(chain())
  (kept.wires[0].number, kept.wires[1].number) = (7, each(u32(0), 7))
  work = kept.restore() else panic("it's kept")
  expect work.pieces.map(piece => piece.number) == [7, 8, 9] and work.has_wire_hanging_on(8)
  expect Saved { ..kept, latest: 3 }.restore() is none
}

test "what couldn't have been drawn is refused" {
  good = Saved.of(chain()).wires
  for bad in [
    SavedWire { ..good[0], eye: (0.0, -5.0, 0.0) },
    SavedWire { ..good[0], start: SavedHook { wire: 0, depth: 500.0 } },
    SavedWire { ..good[0], line: SavedStroke { x: 0, y: 0, moves: [] } },
    SavedWire { ..good[0], line: SavedStroke { x: 0, y: 0, moves: [1, 2, 3] } },
    SavedWire { ..good[0], line: SavedStroke { x: 99_999, y: 0, moves: [1, 2] } },
    SavedWire { ..good[0], shadow: SavedStroke { x: 0, y: 0, moves: List.filled(1600, u8(129)) } },
  ] {
    expect Saved.read(json.encode(Saved { wires: [bad] })) is none
  }

  expect Saved { wires: List.filled(60, good[0]) }.restore()?.is_full() == true
  expect Saved { wires: List.filled(61, good[0]) }.restore() is none
}

// A rod hangs at a depth of 700, and a second wire says that it starts on that.
fn hooked_on_rod(start: space.Point, depth: Depth) -> Saved {
  var work = Sculpture()
  rod = Stroke.through([vec2(-65.0, 0.0), vec2(65.0, 0.0)])
  work.add(1, Sketch { line: rod, likely_depth: 700.0 })
  work.add(2, Sketch { line: Stroke.through([start, start - vec2(0.0, 90.0)]) })
  var kept = Saved.of(work)
  kept.wires[1].start = SavedHook { wire: 0, depth }
  kept
}

test "a saved hook at the wrong depth slides onto its wire" {
  work = hooked_on_rod(vec2(0.0, 0.0), each(702.0, 1200.0)).restore() else panic("it's kept")
  expect work.has_wire_hanging_on(1)
  expect (work.pieces[1].wire.places[0] - work.pieces[0].wire.places[10]).length() < 0.001
}

test "a saved hook slides to the closer of two spots where its wire crosses the line of sight" {
  var work = Sculpture()
  for (number, y, depth) in [(1, 0.0, 500.0), (2, 0.5, 900.0)] {
    work.add(number, Sketch {
      line: Stroke.through([vec2(0.0, y), vec2(-50.0, y)]),
      likely_depth: depth,
    })
  }

  // This one goes out to the side and back, from a depth of 500 to one of 900.
  work.add(3, Sketch {
    line: Stroke.through([vec2(0.0, 0.0), vec2(90.0, 0.0), vec2(0.0, 0.5)]),
    start_hook: Hook { number: 1, depth: 500.0 },
    end_hook: Hook { number: 2, depth: 900.0 },
  })

  line = Stroke.through([vec2(0.0, 0.0), vec2(0.0, -90.0)])
  for (depth, closest) in [(650.0, 500.0), (750.0, 900.0)] {
    drawn = Sketch { line, start_hook: Hook { number: 3, depth } }
    hook = rehooking.on_opening(drawn, work).start_hook
    expect hook?.depth.round() == closest
  }
}

test "a saved hook that's nowhere near its wire leaves its end free" {
  (start, depth) =
    each((vec2(0.0, 2.0), 700.0), (vec2(300.0, 200.0), 700.0), (vec2(300.0, -200.0), 5000.0))
  work = hooked_on_rod(start, depth).restore() else panic("it's kept")
  expect work.pieces.size == 2 and not work.has_wire_hanging_on(1)
  expect work.places().all(place => place.y > -0.001)
}

test "a link with a hook under the clouds is refused" {
  kept = hooked_on_rod(each(vec2(0.0, 2.0), vec2(300.0, 200.0)), 5000.0)
  expect from_code(codec.base64_url(json.encode(kept))) is none
  expect Saved.read(json.encode(kept)) is none
}

test "a link with a loose end under the clouds is refused" {
  for (depth, is_kept) in [(500.0, true), (5000.0, false)] {
    var kept = hooked_on_rod(vec2(300.0, 200.0), depth)
    (kept.wires[1].start, kept.wires[1].loose_start) = (none, depth)
    expect (kept.restore() is not none) == is_kept
  }
}

test "a link with a line that's under the clouds at any depth is refused" {
  low = SavedWire { ..Saved.of(chain()).wires[0], eye: (0.0, 90.0, 0.0), tilt: 0.0 }
  for (y, is_kept) in [(1200, true), (1240, false), (7000, false)] {
    line = SavedStroke { x: 0, y: i32(y * 4), moves: [150, 128] }
    expect (Saved { wires: [SavedWire { ..low, line }] }.restore() is not none) == is_kept
  }
}

// The first version's pen went wherever it was dragged, once it had started in the window.
test "any line that the first version saved opens, with all of it that's above the clouds" (
  tilt: u8,
  start: Spot,
  drags: [Spot; 3],
) {
  path = [start.point()] + drags[..].map(spot => spot.point() * 2.0 + vec2(0.0, 1000.0))
  drawn = Sketch {
    from: Viewpoint {
      eye: vec3(0.0, 90.0, -860.0),
      heading: Angle(0.0),
      tilt: Angle(samples.scatter(tilt, -0.15, 1.45)),
    },
    line: Stroke.through(path),
  }

  text = json.encode(Saved { wires: Saved.of(chain()).wires + [save_wire(drawn, chain())] })
  work = Saved.read(text)?.restore() else panic("it can be read")
  expect work.pieces[..3] == chain().pieces[..]

  afloat = drawn.line.points.filter(point => drawn.from.place(point, 60.0).y >= -2.0)
  points = work.pieces[3].wire.sketch.line.points
  expect afloat.all(point => points.has(point))
  expect afloat != drawn.line.points or points == afloat
  expect from_code(to_code(work)) == work
}

// The first version of the page saved this, and had the wires' ends at the places below. Depths
// aren't saved, so a change to the matching that fails here moves people's sculptures.
test "a sculpture that an earlier version saved keeps its shape and its hook" {
  text = """
    \{"wires":[\{"eye":[0,380,-860],"heading":0,"tilt":0.19,"sun":[-1.5,1.1],
    "line":\{"x":-160,"y":-240,"moves":"l3mYepd5l3mYepd5l3mYepd5l3mYepd5"},
    "shadow":\{"x":680,"y":720,"moves":"aotqi2uLaotqi2qKaotqi2uLaotqiw=="},
    "metal":"copper","depth":880},
    \{"eye":[-600,400,-600],"heading":0.8,"tilt":0.2,"sun":[-1.9,1.22],
    "line":\{"x":-80,"y":-440,"moves":"ipiKl4qYi5eKmIqXipiKl4qYi5eKmA=="},
    "metal":"brass","end":\{"wire":0,"depth":780.1612153590515},"depth":780.1612153590515}]}
    """
  work = Saved.read(text)?.restore() else panic("it can be read")
  (first, second) = (work.pieces[0].wire.places, work.pieces[1].wire.places)
  expect (first[0] - vec3(-39.816, 288.258, -66.740)).length() < 0.001
  expect (first[12] - vec3(32.626, 301.125, 10.792)).length() < 0.001
  expect (second[0] - vec3(-49.803, 350.140, -38.452)).length() < 0.001
  expect (second[11] - vec3(-39.778, 288.254, -66.780)).length() < 0.001
  expect work.has_wire_hanging_on(1)
}

test "an old wire that its hook held back keeps its shape, even once it's saved again" {
  text = """
    \{"wires":[\{"eye":[0,380,-860],"heading":0,"tilt":0.19,"sun":[-1.9,1.22],
    "line":\{"x":400,"y":-400,"moves":"lICUgJSAlIA="},"metal":"copper","depth":985},
    \{"eye":[0,380,-860],"heading":0,"tilt":0.19,"sun":[-1.9,1.22],
    "line":\{"x":480,"y":-400,"moves":"mHiYeJh4mHiYeA=="},
    "shadow":\{"x":776,"y":640,"moves":"hmeFaIZnhWiGZ4VnhmiFZ4ZnhWiGZ4Vohmc="},
    "metal":"copper","start":\{"wire":0,"depth":985},"depth":985}]}
    """
  work = Saved.read(text)?.restore() else panic("it can be read")
  expect (work.pieces[1].wire.places[5] - vec3(212.391, 319.020, 281.781)).length() < 0.001
  expect from_code(to_code(work)) == work
}

// The first version that had loose ends wrote this, for the wire above once its holder was removed.
test "a saved loose end keeps its place, its wire's shape and its wire's number" {
  text = """
    \{"wires":[\{"eye":[0,380,-860],"heading":0,"tilt":0.19,"sun":[-1.9,1.22],
    "line":\{"x":480,"y":-400,"moves":"mHiYeJh4mHiYeA=="},
    "shadow":\{"x":776,"y":640,"moves":"hmeFaIZnhWiGZ4VnhmiFZ4ZnhWiGZ4Vohmc="},
    "metal":"copper","depth":985,"is_always_tethered":true,"loose_start":985,"number":2}]}
    """
  work = Saved.read(text)?.restore() else panic("it can be read")
  expect (work.pieces[0].wire.places[5] - vec3(212.391, 319.020, 281.781)).length() < 0.001
  expect work.pieces[0].number == 2 and work.pieces[0].wire.sketch.loose_ends() == [:start]
  expect json.encode(Saved.of(work)) == text.replace("\n", "")
}

fn triangle(is_ring: Bool) -> Sculpture {
  var work = Sculpture()
  work.add(1, Sketch {
    line: Stroke.through([vec2(0.0, -90.0), vec2(40.0, -60.0), vec2(0.0, -60.0), vec2(0.0, -90.0)]),
    shadow: Stroke.through([vec2(86.0, 170.0), vec2(120.0, 170.0), vec2(85.0, 185.0)]),
    is_ring,
  })

  work
}

test "a ring comes back closed, and an opened one comes back open" {
  is_ring = each(true, false)
  work = from_code(to_code(triangle(is_ring))) else panic("it was just saved")
  hung = work.pieces[0].wire
  expect work == triangle(is_ring) and (hung.place_at(:start) == hung.place_at(:end)) == is_ring
  expect json.encode(Saved.of(work)).contains("is_ring") == is_ring
}

test "a ring is refused if its line doesn't close, or if its end has a hook of its own" {
  (rod, ring) = (Saved.of(chain()).wires[0], Saved.of(triangle(true)).wires[0])
  expect Saved { wires: [rod, ring] }.can_restore()
  for bad in [
    SavedWire { ..rod, is_ring: true },
    SavedWire { ..ring, end: SavedHook { wire: 0, depth: 500.0 } },
    SavedWire { ..ring, loose_end: 500.0 },
  ] {
    expect Saved.read(json.encode(Saved { wires: [rod, bad] })) is none
  }
}
