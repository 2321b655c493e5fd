import test_tabs { BrowserTab, css }
import vectors { vec2 }
import ./hand { Pixel, depths, draw, draw_wire, kept, kept_wire, mark_at, open_still, pick }
import ./rules/wire { Wire }

with test_tabs

const diamond: List<Pixel> = [
  (640.0, 190.0), (760.0, 300.0), (640.0, 410.0), (520.0, 300.0), (633.0, 196.0),
]

const its_shadow: List<Pixel> = [
  (756.0, 540.0), (842.0, 572.0), (713.0, 611.0), (627.0, 572.0), (761.0, 554.0),
]

// This hangs on the rod.
const hoop: List<Pixel> = [(600.0, 300.0), (540.0, 200.0), (660.0, 200.0), (606.0, 294.0)]
const hoop_shadow: List<Pixel> = [(694.0, 560.0), (678.0, 572.0), (782.0, 572.0), (694.0, 560.0)]

fn with_ring() -> BrowserTab {
  tab = open_still()
  draw_wire(tab, diamond, its_shadow)
  tab
}

fn is_closed(hung: Wire) -> Bool { hung.place_at(:start) == hung.place_at(:end) }

fn has_ends_at(hung: Wire, start: F64, end: F64) -> Bool {
  found = depths(hung)
  found[0].is_near(start, 2.0) and found[found.size - 1].is_near(end, 2.0)
}

fn depth_at(hung: Wire, pixel: Pixel) -> F64 {
  at = hung.sketch.line.points.find(vec2(pixel.0 - 640.0, pixel.1 - 400.0)) else panic("it's drawn")
  depths(hung)[at]
}

// Whether the picture has a dark ring around this pixel.
fn is_ringed(tab: BrowserTab, x: F64, y: F64) -> Bool {
  [-12.0, 11.0].all(offset => {
    tab.color_at(hand.stage(), x + offset, y) == test_tabs.TestColor { r: 35, g: 42, b: 85, a: 255 }
  })
}

fn says_closed(tab: BrowserTab) -> Bool { tab.has_text(css(".prompt"), "closed into a ring") }

test "a line that ends by its start closes, and is the same ring after a reload and in a link" {
  set_time_limit(120s)
  tab = open_still()
  draw(tab, diamond)
  expect says_closed(tab) and is_ringed(tab, 640.0, 190.0)
  expect mark_at(tab, 636.0, 193.0) == :flat_line
  draw(tab, its_shadow)
  (ring, found) = (kept_wire(tab, 1), depths(kept_wire(tab, 1)))
  expect ring.sketch.point_at(:end) == vec2(0.0, -210.0)
  expect is_closed(ring) and has_ends_at(ring, 895.0, 895.0)
  expect depth_at(ring, (640.0, 410.0)).is_near(785.0, 2.0) and tab.count(css(".tile small")) == 0
  for at in 1..found.size { expect found[at].is_near(found[at - 1], 10.0) }

  // Each page saves its own copy once there's a change.
  tab.reload()
  for page in [tab, open_still(hand.link_from(tab), browser: "friend")] {
    page.click("Draw")
    draw(page, [(200.0, 200.0), (300.0, 200.0)])
    page.click("Just guess")
    expect kept_wire(page, 1) == ring
  }
}

test "a line that ends further off is an open wire" {
  tab = open_still()
  draw(tab, diamond[..4] + [(625.0, 204.0)])
  expect not says_closed(tab) and not is_ringed(tab, 640.0, 190.0)
  draw(tab, its_shadow)
  expect has_ends_at(kept_wire(tab, 1), 919.0, 867.0)
}

test "a line that never got 30 from its start isn't a ring" {
  tab = open_still()
  draw(tab, [(600.0, 300.0), (620.0, 300.0), (610.0, 305.0)])
  tab.click("Just guess")
  drawn = kept_wire(tab, 1).sketch
  expect not drawn.is_ring and drawn.point_at(:end) == vec2(-30.0, -95.0)
}

test "a ring stays one with no shadow, a redrawn one or a touched-up one" {
  set_time_limit(120s)
  tab = open_still()
  draw(tab, diamond)
  tab.click("Just guess")
  expect kept_wire(tab, 1).sketch.is_ring and tab.has_text("Wire 1", "100% guess")
  pick(tab, "Wire 1", "Redraw its shadow")
  expect says_closed(tab)
  draw(tab, its_shadow)
  other = open_still(browser: "other")
  draw_wire(other, diamond, its_shadow)
  expect kept(tab) == kept(other)

  pick(tab, "Wire 1", "Touch up its shadow")
  draw(tab, [(694.0, 563.0), (767.0, 572.0)])
  expect is_closed(kept_wire(tab, 1)) and depths(kept_wire(tab, 1))[0] < 880.0
}

test "a ring that starts on a wire has its joint there, and is still a ring when it's unhooked" {
  set_time_limit(120s)
  tab = open_still()
  draw_wire(tab, hand.rod, hand.rod_shadow)
  draw_wire(tab, hoop, hoop_shadow)
  ring = kept_wire(tab, 2)
  expect is_closed(ring) and ring.percent_guessed() == 0 and ring.sketch.hangs_on(1)
  expect ring.sketch.point_at(:end) == vec2(-40.0, -100.0) and has_ends_at(ring, 887.0, 887.0)
  expect hoop[1..3].all(corner => depth_at(ring, corner).is_near(820.0, 5.0))
  tab.click("Wire 2")
  expect tab.texts(css("button", showing: "Unhook")) == ["Unhook its start"]
  tab.click("Unhook its start")
  expect is_closed(kept_wire(tab, 2)) and kept_wire(tab, 2).sketch.held_ends() == []
}

test "the pen is shown where it will close, in place of where it would hook on" {
  tab = open_still()
  draw_wire(tab, hand.rod, hand.rod_shadow)
  hand.begin(tab, [(600.0, 283.0), (600.0, 200.0), (680.0, 200.0), (620.0, 290.0)])
  expect is_ringed(tab, 620.0, 300.0) and not is_ringed(tab, 600.0, 283.0)
  tab.point_at(hand.stage(), 600.0, 295.0)
  expect is_ringed(tab, 600.0, 283.0) and not is_ringed(tab, 600.0, 300.0)
}

test "a ring is still one when it's taken from the shelf" {
  set_time_limit(120s)
  tab = with_ring()
  ring = kept_wire(tab, 1)
  pick(tab, "More", "Start over")
  pick(tab, "My sculptures", css(".shelf .entry"))
  tab.click("Draw")
  draw(tab, [(200.0, 200.0), (300.0, 200.0)])
  tab.click("Just guess")
  expect kept_wire(tab, 1) == ring
}
