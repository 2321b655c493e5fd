import math { pi }

const middle = vec3(60.0, 300.0, 40.0)

test "half a turn ends up on the far side, with the pivot where it was in the picture" {
  behind = walk(home, middle, Stride { left: pi })
  expect (behind.eye - vec3(120.0, 380.0, 940.0)).length() < 0.001
  expect behind.sees_at(middle, home.see(middle) else panic("it's in view"))
}

test "a step to the left moves the eye to the left" {
  expect walk(home, middle, Stride { left: 0.1 }).eye.x < -80.0
}

test "zooming stops short of the sculpture, and before it's lost" {
  expect (walk(home, middle, Stride { zoom: 99.0 }).eye - middle).length().is_near(300.0, 0.001)
  expect (walk(home, middle, Stride { zoom: 0.0 }).eye - middle).length().is_near(4000.0, 0.001)
}

test "the way back is the short way round" {
  (from, to) = (walk(home, middle, Stride { left: 3.0 }), walk(home, middle, Stride { left: -3.0 }))
  expect between(from, to, middle, 0.5).heading.cos.is_near(-1.0, 0.001)
}

test "no walk loses sight of the sculpture" (steps: [(i8, i8, i8)]) {
  var from = home
  for (left, up, zoom) in steps {
    step = Stride { left: F64(left) / 40.0, up: F64(up) / 200.0, zoom: (F64(zoom) / 200.0).exp() }
    from = walk(from, middle, step)
    expect from.see(middle) is some(point) and point.length() < 400.0
  }
}
