import math { tau }
import vectors { vec2, vec3 }
import ./samples { Setting, Spot }
import ./sketch { Hook, Sketch }
import ./space { Point }
import ./stroke { Stroke }
import ./sun { morning }
import ./viewpoint { home }
import ./wire { Wire }

// The diamond's top is its joint, and its lowest corner is half way round.
const diamond = Stroke.through([
  vec2(0.0, -210.0), vec2(120.0, -100.0), vec2(0.0, 10.0), vec2(-120.0, -100.0), vec2(0.0, -210.0),
])

// Its shadow starts at (116, 140), and this one ends so many units further down the same ray.
fn diamond_missing_by(miss: F64) -> Sketch {
  start: Point = vec2(116.0, 140.0)
  end = start + vec2(0.315, 0.949) * miss
  corners: List<Point> = [vec2(202.0, 172.0), vec2(73.0, 211.0), vec2(-13.0, 172.0)]
  Sketch { line: diamond, shadow: Stroke.through([start] + corners + [end]), is_ring: true }
}

fn depths_of(drawn: Sketch) -> List<F64> {
  Wire(drawn).places.map(place => drawn.from.to_local(place).z)
}

fn steepest(depths: [F64]) -> F64 {
  List.filled_by(depths.size - 1, at => (depths[at + 1] - depths[at]).abs()).max() else 0.0
}

test "a ring's joint is halfway between the open wire's ends, and it bends gently to get there" {
  drawn = diamond_missing_by(each(-40.0, 0.0, 15.0, 30.0, 70.0))
  (ring, open) = (depths_of(drawn), depths_of(drawn.opened()))
  expect ring[0] == ring[104] and ring[0].is_near((open[0] + open[104]) / 2.0, 0.001)
  expect steepest(ring) < 10.0 and ring[26..79] == open[26..79]
}

test "a small miss bends less than a quarter on each side of the joint, and leaves no guess" {
  drawn = diamond_missing_by(15.0)
  expect depths_of(drawn)[21..84] == depths_of(drawn.opened())[21..84]
  expect Wire(drawn).percent_guessed() == 0
}

test "a bend that the shadow can't explain is a guess, on both sides of the joint" {
  drawn = diamond_missing_by(70.0)
  guesses = Wire(drawn).guesses
  expect Wire(drawn.opened()).percent_guessed() == 0
  expect guesses[0] and guesses[103] and not guesses[15..89].has(true)
}

// This level hoop begins at its side, about 682 deep, where its shadow runs along a ray.
test "a bend that slides along the drawn shadow finds new matches, wherever it's within reach" {
  hoop = List.filled_by(110, step => {
    angle = F64(step) / 100.0 * tau
    vec3(200.0 * angle.cos(), 200.0, 200.0 * angle.sin() - 200.0)
  })

  hung = Wire(Sketch {
    line: Stroke.through((hoop[..100] + hoop[..1]).filter_map(it => home.see(it))),
    shadow: Stroke.through(hoop.filter_map(it => home.see(morning.shadow_of(it)))),
    start_hook: Hook { number: 1, depth: 750.0 },
    is_ring: true,
  })

  expect not hung.guesses[0] and hung.guesses.last() == false and hung.partners[0] != 0
  for at, place in hung.places {
    cast = home.see(morning.shadow_of(place)) else panic("it's ahead")
    expect (hung.partners[at] is not none) == hung.shadow.any(it => (it - cast).length() <= 18.01)
  }
}

test "a hooked or loose ring's joint is at its hook, and both its ends bend gently into that" {
  hook = Hook { number: each(some(1), none), depth: each(820.0, 900.0, 1000.0) }
  ring = depths_of(Sketch { ..diamond_missing_by(15.0), start_hook: hook })
  expect ring[0].is_near(hook.depth, 0.001) and ring[104] == ring[0]
  expect steepest(ring) < 10.0 and ring[52].is_near(785.0, 2.0)
}

test "a ring leaves a hook that its shadow disagrees with by at most 3% a point" {
  ring =
    depths_of(Sketch { ..diamond_missing_by(0.0), start_hook: Hook { number: 1, depth: 200.0 } })
  for at, depth in ring { expect depth - 200.0 < 6.0 * F64(min(at, 104 - at)) + 0.001 }
  expect ring[52].is_near(512.0, 0.001)
}

test "a ring with no shadow hangs level, at its hook if it has one" {
  (start_hook, depth) = each((none, 700.0), (some(Hook { number: 1, depth: 1000.0 }), 1000.0))
  drawn = Sketch { line: diamond, likely_depth: 700.0, start_hook, is_ring: true }
  expect Wire(drawn).percent_guessed() == 100
  expect depths_of(drawn).all(it => it.is_near(depth, 0.001))
}

fn loop_through(spots: [Spot]) -> Stroke {
  Stroke.through((spots + spots[..1]).map(spot => spot.point()))
}

test "whatever its shadow, a ring is closed, and its far half is the open wire's" (
  setting: Setting,
  line: [Spot; 3],
  shadow: [Spot; 4],
) {
  if loop_through(line).size() < 2 { return }
  drawn = Sketch {
    from: setting.from(),
    light: setting.light(),
    line: loop_through(line),
    shadow: Stroke.through(shadow[..].map(spot => spot.point())),
    is_ring: true,
  }

  (ring, open) = (Wire(drawn), Wire(drawn.opened()))
  (first, last) = (ring.places.size / 4 + 1, ring.places.size * 3 / 4 - 1)
  expect ring.place_at(:start) == ring.place_at(:end)
  expect (ring.place_at(:start) - open.place_at(:start).mix(open.place_at(:end), 0.5)).length()
    < 0.01
  expect ring.places.all(place => place.y > -0.001)
  for at in first..last {
    expect ring.places[at] == open.places[at] and ring.guesses[at] == open.guesses[at]
  }
}
