import test_tabs
import ./hand {
  draw, draw_guess, draw_wire, half_shadow, is_guess_near, mark_at, prompt, rod, rod_shadow, stage,
  wire_count,
}

with test_tabs

test "a line and its shadow make a wire, which shows where it was drawn" {
  tab = hand.open_still()
  expect prompt(tab) == "Draw a wire in the air"
  draw(tab, rod)
  expect prompt(tab) == "Now draw its shadow on the clouds"
  expect mark_at(tab, 600.0, 300.0) == :flat_line and wire_count(tab) == 0

  draw(tab, rod_shadow)
  expect wire_count(tab) == 1
  for x in [441.0, 600.0, 759.0] { expect mark_at(tab, x, 300.0) == :copper }
  for x in [560.0, 700.0, 830.0] { expect mark_at(tab, x, 560.0) == :shadow }
  expect mark_at(tab, 600.0, 307.0) == :nothing and mark_at(tab, 768.0, 300.0) == :nothing
}

test "the stretch that the shadow doesn't reach is dotted" {
  tab = hand.open_still()
  draw_wire(tab, rod, half_shadow)
  expect prompt(tab) == "The pink dots are a guess"
  expect mark_at(tab, 570.0, 300.0) == :copper and not is_guess_near(tab, 560.0, 300.0)
  expect is_guess_near(tab, 620.0, 300.0) and is_guess_near(tab, 740.0, 300.0)
}

test "a shadow in the sky explains nothing" {
  tab = hand.open_still()
  draw_wire(tab, rod, [(400.0, 200.0), (800.0, 200.0)])
  for x in [440.0, 600.0, 745.0] { expect is_guess_near(tab, x, 300.0) }
}

test "a stray click is neither a wire nor a shadow" {
  tab = hand.open_still()
  draw(tab, [(500.0, 300.0), (503.0, 300.0)])
  expect prompt(tab) == "Draw a wire in the air"
  draw(tab, rod)
  draw(tab, [(600.0, 560.0)])
  expect prompt(tab) == "Now draw its shadow on the clouds" and wire_count(tab) == 0
}

test "a wire that has no shadow yet can be discarded, or left to a guess" {
  tab = hand.open_still()
  draw(tab, rod)
  tab.click("Discard the wire")
  expect mark_at(tab, 600.0, 300.0) == :nothing and wire_count(tab) == 0

  draw_guess(tab, rod)
  expect is_guess_near(tab, 500.0, 300.0) and wire_count(tab) == 1
}

test "an interrupted shadow is dropped, and its wire waits for another" {
  tab = hand.open_still()
  draw(tab, rod)
  tab.finger_down(stage(), 550.0, 620.0)
  tab.finger_move(stage(), 700.0, 620.0)
  expect mark_at(tab, 640.0, 620.0) == :shadow
  tab.cancel_touch()
  expect mark_at(tab, 640.0, 620.0) != :shadow and wire_count(tab) == 0
  draw(tab, rod_shadow)
  expect wire_count(tab) == 1
}

test "the line fills with metal as far as its shadow has got" {
  tab = hand.open_still()
  draw(tab, rod)
  hand.begin(tab, half_shadow)
  expect mark_at(tab, 540.0, 300.0) == :copper and mark_at(tab, 640.0, 300.0) == :flat_line
  tab.point_at(stage(), 800.0, 560.0)
  expect mark_at(tab, 640.0, 300.0) == :copper and mark_at(tab, 755.0, 300.0) == :flat_line
}

test "a resting palm doesn't spoil a stroke, whether it lands before the pen or after" {
  tab = hand.open_still()
  tab.finger_down(stage(), 900.0, 500.0)
  hand.begin(tab, [(440.0, 300.0), (600.0, 300.0)])
  tab.finger_down(stage(), 950.0, 500.0, finger: 2)
  tab.finger_move(stage(), 990.0, 540.0, finger: 2)
  tab.point_at(stage(), 760.0, 300.0)
  tab.pointer_up()
  tab.finger_up(finger: 2)
  tab.finger_up()
  expect mark_at(tab, 500.0, 300.0) == :flat_line and mark_at(tab, 750.0, 300.0) == :flat_line
}

test "the bright ray is at the wire's start, and then moves on to its end" {
  tab = hand.open_still()
  draw(tab, rod)
  expect tab.color_at(stage(), 498.0, 450.0).a > 100 and mark_at(tab, 811.0, 450.0) == :nothing
  hand.begin(tab, half_shadow)
  expect tab.color_at(stage(), 811.0, 450.0).a > 100 and mark_at(tab, 498.0, 450.0) == :nothing
}

test "a hairpin has no guess when its shadow is drawn from the far end" {
  tab = hand.open_still()
  draw(tab, [(583.0, 395.0), (789.0, 345.0), (539.0, 375.0)])
  draw(tab, [(600.0, 531.0), (863.0, 595.0), (676.0, 639.0)])
  expect wire_count(tab) == 1 and prompt(tab) == "Walk around it, or draw another"
}

// This goes eight times across, and ends each sweep 5 lower.
fn sweeps_from(y: F64) -> List<hand.Pixel> {
  List.filled_by(9, at => (F64(200 + at % 2 * 800), y + F64(at * 5)))
}

test "a line and a shadow that each run out say so, and still make a wire" {
  set_time_limit(120s)
  tab = hand.open_still()
  draw(tab, sweeps_from(260.0))
  expect hand.notices(tab) == ["That's as long as one wire gets."]
  expect prompt(tab) == "Now draw its shadow on the clouds"
  draw(tab, sweeps_from(560.0))
  expect hand.notices(tab).first() == "That's as long as one shadow gets."
  drawn = hand.kept_wire(tab, 1).sketch
  expect wire_count(tab) == 1 and drawn.line.size() == 800 and drawn.shadow.size() == 800
}
