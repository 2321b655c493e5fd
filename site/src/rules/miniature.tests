import math
import vectors { vec3 }
import ./golden
import ./saved
import ./sketch { Sketch }
import ./space { Angle }
import ./stroke { Stroke }
import ./viewpoint { Viewpoint }

fn ends_of(strand: Strand) -> (Point?, Point?) { (strand.points().first(), strand.points().last()) }

test "the wires fill the square, in their own metals and without being stretched" {
  var work = Sculpture()
  work.add(1, Sketch { line: Stroke.through([vec2(-200.0, -150.0), vec2(308.0, -150.0)]) })
  work.add(2, Sketch {
    line: Stroke.through([vec2(0.0, -100.0), vec2(0.0, -2.0)]),
    metal: :iron,
    likely_depth: 300.0,
  })

  strands = strands_of(work)
  expect strands.map(strand => strand.metal) == [:copper, :iron]
  expect ends_of(strands[0]) == (vec2(0.0, 90.0), vec2(254.0, 90.0))
  expect ends_of(strands[1]) == (vec2(100.0, 115.0), vec2(100.0, 164.0))
}

// Both eyes are level with the middle of the world, and 800 from it.
const front = Viewpoint { eye: vec3(0.0, 300.0, -800.0), heading: Angle(0.0), tilt: Angle(0.0) }
const back = Viewpoint { ..front, eye: vec3(0.0, 300.0, 800.0), heading: Angle(math.pi) }

test "an earlier wire shows from where the newest was drawn" {
  var work = Sculpture()
  line = Stroke.through([vec2(0.0, 0.0), vec2(254.0, -50.0)])
  work.add(1, Sketch { from: front, line, likely_depth: 800.0 })
  work.add(2, Sketch { from: back, line: Stroke.through([vec2(-20.0, 0.0), vec2(-40.0, 0.0)]) })
  expect ends_of(strands_of(work)[0]) == (vec2(254.0, 152.0), vec2(0.0, 102.0))
}

test "a wire that leaves the window is broken there, and one behind the eye is left out" {
  var work = Sculpture()
  hairpin = Stroke.through([vec2(0.0, 0.0), vec2(300.0, -10.0), vec2(0.0, -20.0)])
  work.add(1, Sketch { from: front, line: hairpin, likely_depth: 1500.0 })
  work.add(2, Sketch { from: front, line: hairpin, likely_depth: 1700.0, metal: :brass })
  work.add(3, Sketch { from: back, line: hairpin, metal: :iron })
  expect strands_of(work).map(strand => strand.metal) == [:copper, :copper, :iron]
}

test "every sculpture has a picture that reaches across the square" {
  for it in golden.recordings() {
    strands = strands_of(saved.from_code(it.code) else panic("it opens"))
    (low, high) = space.bounds(strands.flat_map(strand => strand.points())) else panic("it shows")
    expect (high - low).max_abs_component() >= side - 2.0 * shortest_step
  }
}
