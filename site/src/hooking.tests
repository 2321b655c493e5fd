import test_tabs
import ./hand { draw, draw_wire, mark_at, open_still, slant, slant_shadow, stage }

with test_tabs

test "a ring shows where a line would hook on" {
  tab = open_still()
  draw_wire(tab, slant, slant_shadow)
  tab.point_at(stage(), 430.0, 344.0)
  expect mark_at(tab, 447.0, 344.0) == :nothing
  tab.point_at(stage(), 452.0, 344.0)
  expect mark_at(tab, 447.0, 344.0) != :nothing
}

test "a hooked wire is still on its hook when it's seen from the side" {
  tab = open_still()
  draw_wire(tab, slant, slant_shadow)
  draw(tab, [(452.0, 348.0), (462.0, 400.0)])
  tab.click("Just guess")

  // The rod's near end is at (865, 338) from there. The middle of the picture is where a wire with
  // no hook would have hung.
  tab.click("Walk")
  draw(tab, [(300.0, 450.0), (562.0, 450.0)])
  expect [0.0, 3.0, 6.0, 9.0].any(down => hand.is_guess_near(tab, 860.0, 362.0 + down))
}

test "a click that slips by a pixel beside a wire isn't a line" {
  tab = open_still()
  draw_wire(tab, hand.rod, hand.rod_shadow)
  draw(tab, [(600.0, 310.0), (601.0, 310.0)])
  expect hand.prompt(tab) == "Walk around it, or draw another"
}
