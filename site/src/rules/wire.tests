import math { tau }
import random
import vectors { vec2, vec3 }
import ./orbit { Stride }
import ./samples { Setting, Spot }
import ./stroke { Stroke }
import ./sun { Sun, morning }
import ./viewpoint { home }

// A spring of three coils, which each ray crosses six times.
const spring: List<Place> = List.filled_by(301, step => {
  angle = F64(step) / 100.0 * tau + 0.7
  vec3(110.0 * angle.cos(), 140.0 + F64(step), 110.0 * angle.sin())
})

// A shadow's points are up to 6.5 apart in the picture, which is 20 in depth behind the spring.
const half_a_step = 10.0

fn seen(places: [Place]) -> Stroke { Stroke.through(places.filter_map(place => home.see(place))) }
fn cast(places: [Place]) -> Stroke { seen(places.map(place => morning.shadow_of(place))) }

// How far the wire strays from a curve, at worst.
fn Wire.error_from(self, curve: [Place]) -> F64 {
  @places.filter_map(place => curve.map(other => (other - place).length()).min()).max() else 0.0
}

fn level_rod(left: F64, right: F64, z: F64) -> List<Place> {
  [vec3(left, 300.0, z), vec3(right, 300.0, z)]
}

test "a spring is recovered from its line and its shadow" {
  wire = Wire(Sketch { line: seen(spring), shadow: cast(spring) })
  expect wire.percent_guessed() == 0
  expect wire.error_from(spring) < half_a_step
}

test "the shadow may be drawn from the other end" {
  wire = Wire(Sketch { line: seen(spring), shadow: cast(spring.reversed()) })
  expect wire.percent_guessed() == 0
  expect wire.error_from(spring) < half_a_step
}

fn with_shadow_reversed(drawn: Sketch) -> Sketch {
  Sketch { ..drawn, shadow: samples.turned_around(drawn.shadow) }
}

test "a hairpin is the same from either end, though the wrong way explains nearly all of it" {
  drawn = Sketch {
    line: Stroke.through([vec2(-57.0, -5.0), vec2(149.0, -55.0), vec2(-101.0, -25.0)]),
    shadow: Stroke.through([vec2(36.0, 239.0), vec2(223.0, 195.0), vec2(-40.0, 131.0)]),
  }

  expect Wire(with_shadow_reversed(drawn)).percent_guessed() == 0
  expect Wire(with_shadow_reversed(drawn)).places == Wire(drawn).places

  // This shadow turns too soon, so there's a guess whichever way it's read.
  short = Sketch {
    ..drawn,
    shadow: Stroke.through([vec2(36.0, 239.0), vec2(190.0, 195.0), vec2(-40.0, 131.0)]),
  }

  expect Wire(short).percent_guessed() > 0
  expect Wire(with_shadow_reversed(short)).places == Wire(short).places
}

test "300 bent rods have no guess from either end, and one shape unless both ends are on one ray" {
  set_time_limit(120s)
  var rng = random.new(1), distinct = 0
  for _ in 0..300 {
    var rod = List<Place>()
    for _ in 0..3 {
      rod.push(vec3(rng.float() - 0.5, rng.float() * 0.75 + 0.375, rng.float() - 0.5) * 400.0)
    }

    drawn = Sketch { line: seen(rod), shadow: cast(rod) }
    (forward, backward) = (Wire(drawn), Wire(with_shadow_reversed(drawn)))
    expect forward.percent_guessed() == 0 and backward.percent_guessed() == 0
    if miss_of(drawn.lanes()[0], cast(rod[2..]).points[0]) > 0.5 {
      expect backward.places == forward.places
      distinct += 1
    }
  }

  expect distinct > 250
}

// Draws a rod exactly, from any side and under any sun. It's none if that won't fit in a window.
fn sketch_of(rod: [Place], edit rng: random.Rng) -> Sketch? {
  from =
    orbit.walk(home, vec3(0.0, 280.0, 0.0), Stride { left: rng.float() * tau, up: rng.float() })
  light = Sun(rng.float() * tau, 0.4 + rng.float() * 1.1)
  points = (rod + rod.map(place => light.shadow_of(place))).filter_map(place => from.see(place))
  if points.count(it => it.x.abs() < 640.0 and it.y.abs() < 400.0) < 2 * rod.size { return none }
  (line, shadow) = (Stroke.through(points[..rod.size]), Stroke.through(points[rod.size..]))
  Sketch { from, light, line, shadow }
}

test "a true shadow leaves no guess, from any side and whichever ends are hooked" {
  set_time_limit(120s)
  var rng = random.new(2), tried = 0
  while tried < 200 {
    var rod = List<Place>()
    for _ in 0..2 + rng.below(2) {
      rod.push(vec3(rng.float() - 0.5, rng.float() * 0.5 + 0.1, rng.float() - 0.5) * 800.0)
    }

    free = sketch_of(rod, edit rng) else continue
    hooks = rod.map(place => sketch.Hook { number: 1, depth: free.from.to_local(place).z })
    for drawn in [
      free,
      Sketch { ..free, start_hook: hooks.first() },
      Sketch { ..free, end_hook: hooks.last() },
      Sketch { ..with_shadow_reversed(free), start_hook: hooks.first(), end_hook: hooks.last() },
    ] {
      expect Wire(drawn).percent_guessed() == 0
    }

    tried += 1
  }
}

test "a ring that fits either way is read as its shadow was drawn" {
  lean = each(-1.0, 1.0)
  ring = List.filled_by(101, step => {
    angle = F64(step) / 100.0 * tau + 0.3
    vec3(110.0 * angle.cos(), 300.0 + 80.0 * angle.sin(), 80.0 * lean * angle.sin())
  })

  wire = Wire(Sketch { line: seen(ring), shadow: cast(ring) })
  expect wire.error_from(ring) < half_a_step
  expect Wire(with_shadow_reversed(wire.sketch)).error_from(ring) > 50.0
}

test "a ring that only fits one way is the same from either end" {
  ring = List.filled_by(101, step => {
    angle = F64(step) / 100.0 * tau + 0.9
    vec3(110.0 * angle.cos(), 300.0 + 80.0 * angle.sin(), 80.0 * angle.sin())
  })

  wire = Wire(Sketch { line: seen(ring), shadow: cast(ring) })
  expect wire.percent_guessed() == 0
    and Wire(with_shadow_reversed(wire.sketch)).places == wire.places
}

test "a shaky shadow that's a little off still gives a spring" {
  exact = cast(spring).points
  shaky = List.filled_by(exact.size, at => {
    exact[at] + vec2(5.0 + 6.0 * (F64(at) / 7.0).sin(), 3.0 * (F64(at) / 3.0).cos())
  })

  wire = Wire(Sketch { line: seen(spring), shadow: Stroke.through(shaky) })
  expect wire.percent_guessed() == 0
  expect wire.error_from(spring) < 30.0
}

test "a shadow that stops half way leaves the rest as a guess, but for one reach" {
  wire = Wire(Sketch {
    line: seen(level_rod(-200.0, 200.0, 0.0)),
    shadow: cast(level_rod(-200.0, 0.0, 0.0)),
  })

  expect 45 <= wire.percent_guessed() <= 47
  expect wire.guesses == wire.guesses.sorted()
}

test "a wire with no shadow is all guess, and hangs at the likely depth" {
  wire = Wire(Sketch { line: seen(spring), likely_depth: 700.0 })
  expect wire.percent_guessed() == 100
  expect wire.places.all(place => home.to_local(place).z.is_near(700.0, 0.001))
}

test "a leap in depth is a guess if the shadow goes a long way round" {
  line = Stroke.through([vec2(-100.0, -60.0), vec2(100.0, -60.0)])
  (near, far) = (home.place(vec2(0.0, -60.0), 600.0), home.place(vec2(0.0, -60.0), 1300.0))
  (aside, start) = (vec3(-400.0, 0.0, 0.0), home.place(vec2(-100.0, -60.0), 600.0))
  end = home.place(vec2(100.0, -60.0), 1300.0)
  wire = Wire(Sketch { line, shadow: cast([start, near, near + aside, far + aside, far, end]) })
  expect is_true_to_its_shadow(wire)
  expect wire.percent_guessed() < 10
}

// This casts real shadows from all along the solid links, and doesn't ask the lanes.
fn is_true_to_its_shadow(wire: Wire) -> Bool {
  drawn = wire.sketch

  // A matched point that missed its match would be marked as a guess, but that shouldn't be needed.
  for at, partner in wire.partners {
    target = wire.shadow[partner else continue]
    shadow = drawn.from.see(drawn.light.shadow_of(wire.places[at])) else return false
    if not ((target - shadow).length() <= 18.001) { return false }
  }

  for at, is_guess in wire.guesses {
    if is_guess { continue }
    for share in [0.0, 0.3, 0.5, 1.0] {
      place = wire.places[at].mix(wire.places[at + 1], share)
      shadow = drawn.from.see(drawn.light.shadow_of(place)) else return false

      // A link is checked at each unit of its shadow, so between those it may stray a little.
      limit = if share == 0.0 or share == 1.0 { 18.01 } else { 18.5 }
      if not drawn.shadow.points.any(point => (point - shadow).length() <= limit) { return false }
    }
  }

  true
}

fn scribble(setting: Setting, line: [Spot], shadow: [Spot]) -> Sketch {
  Sketch {
    from: setting.from(),
    light: setting.light(),
    line: Stroke.through(line.map(spot => spot.point())),
    shadow: Stroke.through(shadow.map(spot => spot.point())),
  }
}

test "smoothing keeps a point within reach of a shadow that's past the end of its lane" {
  setting = Setting { heading: 1, tilt: 0, eye_height: 0, sun_bearing: 0, sun_height: 0 }
  line = [Spot { x: 0, y: 0 }, Spot { x: 0, y: 2 }, Spot { x: 1, y: 4 }]
  shadow = [Spot { x: 0, y: 0 }, Spot { x: 1, y: 0 }, Spot { x: 0, y: 2 }]
  expect is_true_to_its_shadow(Wire(scribble(setting, line, shadow)))
}

fn hook_at(drawn: Sketch, end: Spot, deep: u8) -> sketch.Hook {
  free = span.above_clouds(drawn.from, end.point())
  sketch.Hook { number: 1, depth: free.closest(samples.scatter(deep, free.near, free.far * 0.95)) }
}

test "whatever is drawn, the solid parts cast the drawn shadow, and nothing is under the clouds" (
  setting: Setting,
  line: [Spot; 3],
  shadow: [Spot; 4],
  hooks: [u8?; 2],
) {
  var drawn = scribble(setting, line, shadow)
  drawn.start_hook = hooks[0].map(deep => hook_at(drawn, line[0], deep))
  drawn.end_hook = hooks[1].map(deep => hook_at(drawn, line[2], deep))
  if drawn.line.size() < 2 { return }
  wire = Wire(drawn)
  expect is_true_to_its_shadow(wire)
  expect wire.places.all(place => place.y > -0.001)
}

test "a ring's true shadow leaves no guess, from any side and whether or not it's hooked" {
  set_time_limit(120s)
  var rng = random.new(3), tried = 0
  while tried < 100 {
    var corners = List<Place>()
    for _ in 0..3 {
      corners.push(vec3(rng.float() - 0.5, rng.float() * 0.5 + 0.1, rng.float() - 0.5) * 800.0)
    }

    free = Sketch { ..(sketch_of(corners + corners[..1], edit rng) else continue), is_ring: true }
    hook = sketch.Hook { number: 1, depth: free.from.to_local(corners[0]).z }
    for drawn in [free, Sketch { ..with_shadow_reversed(free), start_hook: hook }] {
      expect Wire(drawn).percent_guessed() == 0
    }

    tried += 1
  }
}
