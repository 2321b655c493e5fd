import json
import test_tabs { BrowserTab, css, open_tab, wait }
import ./hand {
  draw, draw_guess, draw_wire, mark_at, open_still, rod, rod_shadow, shows_rod, stage, wire_count,
  with_rod,
}
import ./rules/saved { Saved }

with test_tabs

test "from the side, the end whose shadow was drawn lower is the nearer one" {
  tab = open_still()

  draw_wire(tab, hand.slant, hand.slant_shadow)

  // A quarter turn to the left puts the near end on the right.
  tab.click("Walk")
  draw(tab, [(300.0, 450.0), (562.0, 450.0)])
  for (x, y) in [(813.0, 334.0), (640.0, 322.0), (509.0, 313.0)] {
    expect mark_at(tab, x, y) == :copper
  }

  expect wire_count(tab) == 1
}

test "As drawn comes back from any walk" {
  tab = with_rod()
  for key in ["left", "left", "left", "up", "-"] { tab.press(key) }
  expect not shows_rod(tab)
  tab.click("As drawn")
  expect shows_rod(tab)

  tab.scroll_by(stage(), 0.0, 200.0)
  expect not shows_rod(tab)
  tab.press("a")
  expect shows_rod(tab)
}

test "As drawn comes all the way back when the view glides there" {
  set_time_limit(120s)
  tab = open_tab("/")
  tab.set_frame_rate(5)
  draw_wire(tab, rod, rod_shadow)
  wait(4s)
  for _ in 0..6 { tab.press("left") }
  tab.click("As drawn")
  expect not shows_rod(tab)
  wait(2s)
  expect shows_rod(tab)
}

// Pixels can't show a small error. But a new wire is saved with the very spot it's drawn from.
test "a glide ends exactly at the wire's viewpoint and sun, wherever it starts" {
  set_time_limit(120s)
  tab = open_tab("/")
  tab.set_frame_rate(5)
  for key in ["right", "up", "shift+down"] { tab.press(key) }
  draw_wire(tab, rod, rod_shadow)
  (detour, way_back) = each(
    ("left", "As drawn"),
    ("up - shift+left", "Wire 1;See it as drawn"),
    ("s", "As drawn"),
    ("right right down a", "As drawn"),
    ("", "As drawn"),
  )

  // The last three are still strolling, gliding or leaning when they turn back.
  for key in detour.words() { tab.press(key) }
  wait(600ms)
  for button in way_back.split(';') { tab.click(button) }
  wait(2s)
  draw_guess(tab, [(200.0, 200.0), (300.0, 200.0)])

  kept = json.decode<Saved>(tab.stored(:local, "sculpture") else panic("it was saved"))
  stands = kept.wires.map(wire => (wire.eye, wire.heading, wire.tilt, wire.sun))
  expect stands.size == 2 and stands[1] == stands[0]
}

test "a wire that's drawn from another side shows as it was drawn there" {
  tab = open_still()
  for key in ["right", "right", "up"] { tab.press(key) }
  draw_wire(tab, rod, [(450.0, 560.0), (900.0, 560.0)])
  expect shows_rod(tab)
}

test "the view leans to show a new wire, and comes back" {
  set_time_limit(120s)
  tab = open_tab("/")
  tab.set_frame_rate(5)
  draw_wire(tab, rod, rod_shadow)
  wait(1400ms)
  expect not shows_rod(tab)
  wait(3s)
  expect shows_rod(tab)
}

test "a stroll goes on until the pencil touches the picture" {
  tab = with_rod()
  tab.set_frame_rate(5)
  tab.click("Stroll")
  wait(2s)
  expect not shows_rod(tab) and tab.attribute("Stroll", "aria-pressed") == "true"
  draw(tab, [(300.0, 200.0), (400.0, 200.0)])
  expect tab.attribute("Stroll", "aria-pressed") == "false"
}

test "the view stays put while a wire waits for its shadow" {
  tab = open_still()
  draw(tab, rod)
  expect tab.is_disabled("Walk") and tab.is_disabled("Stroll")
  for key in ["left", "w", "s"] { tab.press(key) }
  tab.scroll_by(stage(), 0.0, 200.0)
  expect tab.has_text(css(".toast"), "This wire is still flat.")
  draw(tab, rod_shadow)
  expect shows_rod(tab)
}

test "Escape in the middle of a stroke drops it, and the rest of the drag does nothing" {
  tab = with_rod()
  hand.begin(tab, [(300.0, 200.0), (400.0, 200.0)])
  tab.press("escape")
  tab.point_at(stage(), 600.0, 200.0)
  tab.pointer_up()
  expect shows_rod(tab) and mark_at(tab, 350.0, 200.0) == :nothing
}

test "a second finger turns a stroke into a walk" {
  tab = with_rod()
  tab.finger_down(stage(), 300.0, 450.0)
  tab.finger_move(stage(), 340.0, 450.0)
  tab.finger_down(stage(), 340.0, 600.0, finger: 2)
  tab.finger_move(stage(), 500.0, 600.0, finger: 2)
  tab.finger_up(finger: 2)
  tab.finger_up()
  expect not shows_rod(tab) and tab.is_enabled("Walk") and wire_count(tab) == 1
}

test "a drag with Shift held walks, and doesn't draw" {
  tab = with_rod()
  tab.key_down("shift")
  draw(tab, [(300.0, 450.0), (500.0, 450.0)])
  expect not shows_rod(tab) and tab.is_enabled("Walk")
}

type Retreat = notches(Int) | presses(Int) | pinches(Int)

fn Retreat.make(self, tab: BrowserTab) {
  match self {
    :notches(count) => for _ in 0..count { tab.scroll_by(stage(), 0.0, 100.0) }
    :presses(count) => for _ in 0..count { tab.press("-") }
    :pinches(count) => for _ in 0..count {
      tab.finger_down(stage(), 240.0, 600.0)
      tab.finger_down(stage(), 1040.0, 600.0, finger: 2)
      tab.finger_move(stage(), 620.0, 600.0)
      tab.finger_move(stage(), 660.0, 600.0, finger: 2)
      tab.finger_up(finger: 2)
      tab.finger_up()
    }
  }
}

test "however far I step back from an empty sky, the rod's shadow still works" {
  set_time_limit(120s)
  tab = open_still()
  each(Retreat.notches(45), :notches(90), :presses(200), :pinches(5)).make(tab)
  draw_wire(tab, rod, rod_shadow)
  expect tab.texts(css(".tile small")) == []
  expect hand.depths(hand.kept_wire(tab, 1)).all(depth => 2000.0 < depth < 5000.0)
}

test "stepping in on an empty sky stops too, where the rod's shadow still works" {
  set_time_limit(120s)
  tab = open_still()
  for _ in 0..90 { tab.scroll_by(stage(), 0.0, -100.0) }
  draw_wire(tab, rod, rod_shadow)
  expect tab.texts(css(".tile small")) == []
  expect hand.depths(hand.kept_wire(tab, 1)).all(depth => depth.is_near(631.0, 4.0))
}
