import math { pi }
import vectors { vec2 }
import ./samples
import ./sketch { Sketch }
import ./stroke { Stroke }

const middle = vec3(60.0, 300.0, 40.0)

test "half a turn ends up on the far side, with the pivot where it was in the picture" {
  behind = walk(home, middle, Stride { left: pi })
  expect (behind.eye - vec3(120.0, 380.0, 940.0)).length() < 0.001
  expect behind.sees_at(middle, home.see(middle) else panic("it's in view"))
}

test "a step to the left moves the eye to the left" {
  expect walk(home, middle, Stride { left: 0.1 }).eye.x < -80.0
}

test "zooming stops short of the sculpture, and before it's lost" {
  expect (walk(home, middle, Stride { zoom: 99.0 }).eye - middle).length().is_near(300.0, 0.001)
  expect (walk(home, middle, Stride { zoom: 0.0 }).eye - middle).length().is_near(4000.0, 0.001)
}

test "the way back is the short way round" {
  (from, to) = (walk(home, middle, Stride { left: 3.0 }), walk(home, middle, Stride { left: -3.0 }))
  expect between(from, to, middle, 0.5).heading.cos.is_near(-1.0, 0.001)
}

test "no walk loses sight of the sculpture" (steps: [(i8, i8, i8)]) {
  var from = home
  for (left, up, zoom) in steps {
    step = Stride { left: F64(left) / 40.0, up: F64(up) / 200.0, zoom: (F64(zoom) / 200.0).exp() }
    from = walk(from, middle, step)
    expect from.see(middle) is some(point) and point.length() < 400.0
  }
}

// Each move is made over and over, as by a key that's held down.
test "no walk strays far from where it began, whether or not there's a sculpture" (
  has_wire: Bool,
  moves: [(i8, i8, i8)],
) {
  var work = Sculpture(), from = home
  if has_wire {
    work.add(1, Sketch { line: Stroke.through([vec2(-10.0, 0.0), vec2(10.0, 0.0)]) })
  }

  for (left, up, zoom) in moves {
    step = Stride { left: F64(left) / 400.0, up: F64(up) / 400.0, zoom: (F64(zoom) / 200.0).exp() }
    for _ in 0..30 { from = walk(from, pivot_of(work, from), step) }
    expect (from.eye - home.place(vec2(0.0, 0.0), 880.0)).length() < 4100.0
  }
}

// The last wire may have been far from the middle of the world.
test "wherever the sky was emptied, a step back goes backward, and the steps come to an end" (
  setting: samples.Setting,
  spot: samples.Spot,
) {
  start = setting.from()
  var from = Viewpoint { ..start, eye: start.eye + vec3(spot.point().x, 0.0, spot.point().y) * 6.0 }
  for count in 0..300 {
    next = walk(from, pivot_of(Sculpture(), from), Stride { zoom: 0.88 })
    if count == 0 { expect from.to_local(next.eye).z < 0.0 }
    if count == 299 { expect (next.eye - from.eye).length() < 0.001 }
    from = next
  }

  expect from.eye.length() < 4500.0
}
