// A phone's window, and a shadow that runs down its middle between these rows.
fn strip_for(top: F64, bottom: F64) -> (F64, F64) {
  phone = Frame { width: 390.0, height: 800.0 }
  strip = strip_beside([phone.point_at(195.0, top), phone.point_at(195.0, bottom)], phone)
  (strip.top.round(), strip.bottom.round())
}

expect strip_for(500.0, 520.0) == (180.0, 480.0)
expect strip_for(250.0, 400.0) == (420.0, 600.0)
expect strip_for(250.0, 600.0) == (0.0, 230.0)
expect strip_for(50.0, 600.0) == (620.0, 800.0)
expect strip_for(50.0, 750.0) == (710.0, 800.0)

test "a tall shadow in the middle of a wide window leaves the side free" {
  wide = Frame { width: 1280.0 }
  expect strip_beside([wide.point_at(800.0, 10.0), wide.point_at(800.0, 790.0)], wide)
    == Strip { top: 180.0, bottom: 800.0 }
}
