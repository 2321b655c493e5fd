// Changing a wire that others hang on.
import test_tabs { BrowserTab, css }
import ./hand {
  depths, draw, draw_wire, far_shadow, kept, kept_wire, mark_at, near_shadow, open_still, pick,
  post, post_shadow, rod, rod_shadow, wire_count,
}
import ./rules/examples { Example }
import ./rules/saved

with test_tabs

fn reshadow(tab: BrowserTab, wire: Str, shadow: [hand.Pixel]) {
  pick(tab, wire, "Redraw its shadow")
  draw(tab, shadow)
}

fn with_post(shadow: [hand.Pixel]) -> BrowserTab {
  tab = open_still()
  draw_wire(tab, rod, rod_shadow)
  draw_wire(tab, post, shadow)
  tab
}

test "a post slides with its rod, a flag with its post, and two Undos put all three back" {
  set_time_limit(120s)
  tab = with_post(post_shadow)
  draw_wire(tab, [(600.0, 180.0), (700.0, 180.0)], [(727.0, 547.0), (814.0, 547.0)])
  before = kept(tab)
  reshadow(tab, "Wire 1", near_shadow)
  expect depths(kept_wire(tab, 2))[0].is_near(801.0, 1.0) and kept_wire(tab, 2).sketch.hangs_on(1)
  expect tab.texts(css(".tile small")) == ["11% guess"] and tab.has_text("Wire 2", "11% guess")

  reshadow(tab, "Wire 2", [(705.0, 590.0), (738.0, 577.0)])
  expect not tab.has_text("Wire 2", "guess")
  expect depths(kept_wire(tab, 3))[0].is_near(801.0, 2.0) and kept_wire(tab, 3).sketch.hangs_on(2)
  for _ in 0..2 { tab.click("Undo") }
  expect kept(tab) == before
}

test "a post that was drawn from above comes loose where it is, until Undo" {
  set_time_limit(120s)
  tab = open_still()
  draw_wire(tab, rod, rod_shadow)
  for _ in 0..4 { tab.press("up") }
  draw(tab, post)
  tab.click("Just guess")
  hooked = kept_wire(tab, 2)
  expect hooked.sketch.hangs_on(1)
  reshadow(tab, "Wire 1", near_shadow)
  loose = kept_wire(tab, 2)
  expect loose.places == hooked.places and loose.sketch.start_hook?.is_loose() == true
  tab.click("Undo")
  expect kept_wire(tab, 2) == hooked
}

test "a post whose rod is removed keeps its shape and its guesses" {
  set_time_limit(120s)
  tab = with_post(far_shadow)
  hooked = kept_wire(tab, 2)
  pick(tab, "Wire 1", "Remove it")
  loose = kept_wire(tab, 2)
  expect loose.places == hooked.places and loose.guesses == hooked.guesses
  expect wire_count(tab) == 1 and mark_at(tab, 700.0, 300.0) == :nothing
  expect tab.has_text("Wire 2", "79% guess")
}

test "removing a balloon's basket moves none of its hoops, and shelves my rod" {
  set_time_limit(120s)
  tab = open_still()
  draw_wire(tab, rod, rod_shadow)
  mine = kept(tab)
  pick(tab, "Examples", "A balloon")
  pick(tab, "Wire 1", "Remove it")
  hoops = Example.balloon.build().pieces[1..].flat_map(piece => piece.wire.places)
  expect wire_count(tab) == 3 and kept(tab).places() == hoops
  pick(tab, "My sculptures", "1 wire")
  expect hand.link_from(tab) == "/#wires={saved.to_code(mine)}"
}
