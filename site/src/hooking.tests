import test_tabs
import ./hand {
  draw, draw_guess, draw_wire, mark_at, open_still, slant, slant_shadow, stage, with_rod,
}

with test_tabs

test "a ring shows where a line would hook on" {
  tab = open_still()
  draw_wire(tab, slant, slant_shadow)
  tab.point_at(stage(), 430.0, 344.0)
  expect mark_at(tab, 447.0, 344.0) == :nothing
  tab.point_at(stage(), 452.0, 344.0)
  expect mark_at(tab, 447.0, 344.0) != :nothing
}

test "a hooked wire is still on its hook when it's seen from the side" {
  tab = open_still()
  draw_wire(tab, slant, slant_shadow)
  draw_guess(tab, [(452.0, 348.0), (462.0, 400.0)])

  // The rod's near end is at (865, 338) from there. The middle of the picture is where a wire with
  // no hook would have hung.
  tab.click("Walk")
  draw(tab, [(300.0, 450.0), (562.0, 450.0)])
  expect [0.0, 3.0, 6.0, 9.0].any(down => hand.is_guess_near(tab, 860.0, 362.0 + down))
}

test "a click that slips by a pixel beside a wire isn't a line" {
  tab = with_rod()
  draw(tab, [(600.0, 310.0), (601.0, 310.0)])
  expect hand.prompt(tab) == "Walk around it, or draw another"
}

// Each stroke starts on a wire, beside one, between two or clear of both.
test "how far the pen moved decides whether it drew a line, whatever it's near" {
  set_time_limit(120s)
  tab = open_still()
  for y in [300.0, 330.0] { draw_wire(tab, [(440.0, y), (760.0, y)], hand.rod_shadow) }
  for y in [270.0, 285.0, 288.0, 300.0, 313.0] {
    for (across, down, is_line) in [(0.0, 4.0, false), (13.0, 0.0, false), (22.0, 0.0, true)] {
      draw(tab, [(600.0, y), (600.0 + across, y + down)])
      expect tab.is_visible("Discard the wire") == is_line
      tab.press("escape")
    }
  }
}

// This wire points nearly at the sketcher, so from the side its 8 points are spread over 500
// pixels.
test "a line hooks onto a long wire that was drawn end on" {
  tab = open_still()
  draw_wire(tab, [(620.0, 330.0), (650.0, 300.0)], [(738.0, 700.0), (700.0, 460.0)])
  tab.click("Walk")
  draw(tab, [(300.0, 450.0), (562.0, 450.0)])
  tab.click("Draw")
  expect mark_at(tab, 670.0, 312.0) == :copper
  draw_guess(tab, [(670.0, 312.0), (670.0, 200.0)])
  tab.reload()
  expect hand.kept_wire(tab, 2).sketch.hangs_on(1)
}

// This starts on the rod's right end, and heads far away.
const steep: List<hand.Pixel> = [(760.0, 300.0), (880.0, 260.0)]
const steep_shadow: List<hand.Pixel> = [(834.0, 560.0), (912.0, 400.0)]

test "a shadow that explains a free wire explains it just as well when it's hooked" {
  tab = open_still()
  is_hooked = each(false, true)
  if is_hooked { draw_wire(tab, hand.rod, hand.rod_shadow) }
  draw_wire(tab, steep, steep_shadow)
  expect hand.prompt(tab) == "Walk around it, or draw another"
  tab.reload()
  expect hand.prompt(tab) == "Walk around it, or draw another"
}

test "an old wire that its hook held back is freed by a new shadow" {
  tab = with_rod()
  draw_wire(tab, steep, steep_shadow)
  text = tab.stored(:local, "sculpture") else panic("it was saved")
  tab.store(:local, "sculpture", text.replace(`,"is_always_tethered":false`, ""))
  tab.click("Try the shadow again")
  draw(tab, steep_shadow)
  expect hand.prompt(tab) == "Walk around it, or draw another"
}
