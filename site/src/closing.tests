import test_tabs { BrowserTab, css }
import vectors { vec2 }
import ./hand {
  Pixel, add_guess, depth_at, depths, diamond, diamond_shadow, draw, draw_guess, draw_wire,
  has_dark_line_at, kept, kept_wire, mark_at, open_still, pick, with_ring, with_rod,
}
import ./rules/frame { Frame }
import ./rules/wire { Wire }

with test_tabs

const open = "Open the ring"

// This hangs on the rod.
const hoop: List<Pixel> = [(600.0, 300.0), (540.0, 200.0), (660.0, 200.0), (606.0, 294.0)]
const hoop_shadow: List<Pixel> = [(694.0, 560.0), (678.0, 572.0), (782.0, 572.0), (694.0, 560.0)]

fn is_closed(hung: Wire) -> Bool { hung.place_at(:start) == hung.place_at(:end) }

fn has_ends_at(hung: Wire, start: F64, end: F64) -> Bool {
  found = depths(hung)
  found[0].is_near(start, 2.0) and found[found.size - 1].is_near(end, 2.0)
}

// Whether the picture has a dark ring around this pixel.
fn is_ringed(tab: BrowserTab, x: F64, y: F64) -> Bool {
  [-12.0, 11.0].all(offset => has_dark_line_at(tab, x + offset, y))
}

fn says_closed(tab: BrowserTab) -> Bool { tab.has_text(css(".prompt"), "closed into a ring") }

test "a line that ends by its start closes, and is the same ring after a reload and in a link" {
  set_time_limit(120s)
  tab = open_still()
  draw(tab, diamond)
  expect says_closed(tab) and is_ringed(tab, 640.0, 190.0)
  expect mark_at(tab, 636.0, 193.0) == :flat_line
  draw(tab, diamond_shadow)
  (ring, found) = (kept_wire(tab, 1), depths(kept_wire(tab, 1)))
  expect ring.sketch.point_at(:end) == vec2(0.0, -210.0)
  expect is_closed(ring) and has_ends_at(ring, 895.0, 895.0)
  expect depth_at(ring, (640.0, 410.0)).is_near(785.0, 2.0) and tab.count(css(".tile small")) == 0
  for at in 1..found.size { expect found[at].is_near(found[at - 1], 10.0) }

  // Each page saves its own copy once there's a change.
  tab.reload()
  for page in [tab, open_still(hand.link_from(tab), browser: "friend")] {
    add_guess(page, 200.0)
    expect kept_wire(page, 1) == ring
  }
}

test "a line that ends further off is an open wire" {
  tab = open_still()
  draw(tab, diamond[..4] + [(625.0, 204.0)])
  expect not says_closed(tab) and not is_ringed(tab, 640.0, 190.0) and not tab.is_visible(open)
  draw(tab, diamond_shadow)
  expect has_ends_at(kept_wire(tab, 1), 919.0, 867.0)
  tab.click("Wire 1")
  expect tab.is_visible("Remove it") and not tab.is_visible(open)
}

test "a line that never got 30 from its start isn't a ring" {
  tab = open_still()
  draw_guess(tab, [(600.0, 300.0), (620.0, 300.0), (610.0, 305.0)])
  drawn = kept_wire(tab, 1).sketch
  expect not drawn.is_ring and drawn.point_at(:end) == vec2(-30.0, -95.0)
}

test "a ring stays one with no shadow, a redrawn one or a touched-up one" {
  set_time_limit(120s)
  tab = open_still()
  draw_guess(tab, diamond)
  expect kept_wire(tab, 1).sketch.is_ring and tab.has_text("Wire 1", "100% guess")
  pick(tab, "Wire 1", "Redraw its shadow")
  expect says_closed(tab)
  draw(tab, diamond_shadow)
  other = open_still(browser: "other")
  draw_wire(other, diamond, diamond_shadow)
  expect kept(tab) == kept(other)

  pick(tab, "Wire 1", "Touch up its shadow")
  draw(tab, [(694.0, 563.0), (767.0, 572.0)])
  expect is_closed(kept_wire(tab, 1)) and depths(kept_wire(tab, 1))[0] < 880.0
}

test "a ring that starts on a wire has its joint there, and is still a ring when it's unhooked" {
  set_time_limit(120s)
  tab = with_rod()
  draw_wire(tab, hoop, hoop_shadow)
  ring = kept_wire(tab, 2)
  expect is_closed(ring) and ring.percent_guessed() == 0 and ring.sketch.hangs_on(1)
  expect ring.sketch.point_at(:end) == vec2(-40.0, -100.0) and has_ends_at(ring, 887.0, 887.0)
  expect hoop[1..3].all(corner => depth_at(ring, corner).is_near(820.0, 5.0))
  tab.click("Wire 2")
  expect tab.texts(css("button", showing: "Unhook")) == ["Unhook its start"]
  tab.click("Unhook its start")
  expect is_closed(kept_wire(tab, 2)) and kept_wire(tab, 2).sketch.held_ends() == []
}

test "the pen is shown where it will close, in place of where it would hook on" {
  tab = with_rod()
  hand.begin(tab, [(600.0, 283.0), (600.0, 200.0), (680.0, 200.0), (620.0, 290.0)])
  expect is_ringed(tab, 620.0, 300.0) and not is_ringed(tab, 600.0, 283.0)
  tab.point_at(hand.stage(), 600.0, 295.0)
  expect is_ringed(tab, 600.0, 283.0) and not is_ringed(tab, 600.0, 300.0)
}

test "the shelf keeps a ring closed, and an opened one open" {
  set_time_limit(120s)
  tab = with_ring()
  if each(false, true) { pick(tab, "Wire 1", open) }
  ring = kept_wire(tab, 1)
  pick(tab, "More", "Start over")
  pick(tab, "My sculptures", css(".shelf .entry"))
  add_guess(tab, 200.0)
  expect kept_wire(tab, 1) == ring
}

test "opening a ring is one step, and gives the same wire before its shadow as after" {
  set_time_limit(120s)
  tab = with_ring()
  ring = kept_wire(tab, 1)
  pick(tab, "Wire 1", open)
  opened = kept_wire(tab, 1)
  expect has_ends_at(opened, 919.0, 872.0) and opened.sketch.line == ring.sketch.line
  tab.click("Undo")
  expect kept_wire(tab, 1) == ring
  tab.click("Redo")
  tab.reload()
  expect kept_wire(tab, 1) == opened and mark_at(tab, 640.0, 190.0) == :copper
  pick(tab, "Wire 1", "Redraw its shadow")
  expect not says_closed(tab) and not tab.is_visible(open)

  other = open_still(browser: "other")
  draw(other, diamond)
  other.click(open)
  expect not says_closed(other) and not is_ringed(other, 640.0, 190.0)
  draw(other, diamond_shadow)
  expect kept_wire(other, 1) == opened
}

test "opening a waiting ring by keyboard is a step of its own, and its end isn't hooked" {
  set_time_limit(120s)
  tab = with_rod()
  draw(tab, hoop)
  tab.press_in(open, "enter")
  tab.press("ctrl+z")
  expect says_closed(tab) and tab.is_visible(open)
  tab.press("ctrl+z")
  expect not tab.is_visible("Just guess") and hand.wire_count(tab) == 1
  for _ in 0..2 { tab.press("ctrl+shift+z") }
  draw(tab, hoop_shadow)
  drawn = kept_wire(tab, 2).sketch
  expect not drawn.is_ring and drawn.held_ends() == [:start]
}

test "opening a ring from its menu by keyboard takes along what hangs on it, in one step" {
  set_time_limit(120s)
  tab = with_ring()
  draw_guess(tab, [(646.0, 195.0), (760.0, 160.0)])
  before = kept(tab)
  tab.press_in("Wire 1", "enter")
  for key in ["o", "enter"] { tab.press(key) }
  expect hand.notices(tab) == ["Wire 2 slid to stay hooked."]
  expect depths(kept_wire(tab, 2))[0].is_near(916.0, 4.0)
  tab.press("ctrl+z")
  expect kept(tab) == before
}

test "a ring that's opened while its shadow is redrawn only changes with that shadow" {
  set_time_limit(120s)
  tab = with_ring()
  before = kept(tab)

  // This line is dropped, and has no part in the ring's steps.
  draw(tab, hand.rod[..1] + [(300.0, 300.0)])
  tab.click("Discard the wire")
  pick(tab, "Wire 1", "Redraw its shadow")
  for button in [open, "Undo", open, "Keep the old shadow", "Redo"] { tab.click(button) }
  expect kept(tab) == before and mark_at(tab, 350.0, 300.0) == :flat_line
  tab.click("Undo")
  expect not tab.is_visible("Just guess")

  pick(tab, "Wire 1", "Redraw its shadow")
  expect tab.is_disabled("Redo")
  tab.click(open)
  draw(tab, diamond_shadow)
  expect has_ends_at(kept_wire(tab, 1), 919.0, 872.0)
  tab.click("Undo")
  expect kept(tab) == before
}

test "on a phone, a finger closes a ring, and opens it" {
  set_time_limit(120s)
  (width, height) = each((390, 800), (320, 600), (740, 360))
  (tab, size) = (open_still(), Frame { width: F64(width), height: F64(height) })
  tab.resize(width, height)
  hand.stroke_by_finger(tab, size, diamond.map(((x, y)) => vec2(x - 640.0, y - 400.0)))
  box = tab.bounding_box(open)
  expect box.x >= 0.0 and box.x + box.width <= F64(width)
  expect not tab.bounding_boxes(css("h1, nav, .toolbar")).any(other => other.overlaps(box))
  for target in [open, "Undo", "Just guess"] { tab.tap(target) }
  expect kept_wire(tab, 1).sketch.is_ring
  for target in ["Wire 1", open] { tab.tap(target) }
  expect not kept_wire(tab, 1).sketch.is_ring
}
