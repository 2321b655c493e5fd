// Changing a wire that others hang on.
import json
import test_tabs { BrowserTab, css }
import ./hand {
  depths, draw, draw_guess, draw_wire, far_shadow, kept, kept_wire, mark_at, near_shadow,
  open_still, pick, post, post_shadow, wire_count, with_post, with_rod,
}
import ./rules/examples { Example }
import ./rules/saved

with test_tabs

fn reshadow(tab: BrowserTab, wire: Str, shadow: [hand.Pixel]) {
  pick(tab, wire, "Redraw its shadow")
  draw(tab, shadow)
}

fn shows_loose_post(tab: BrowserTab) -> Bool {
  pick(tab, "Wire 2", "See it as drawn")
  foot = tab.texts(css(".tile .loose")) == ["loose"] and tab.count(css(".tile circle")) == 1
  foot and hand.is_loose_at(tab, 600.0, 300.0) and not hand.is_loose_at(tab, 600.0, 180.0)
}

test "a post slides with its rod, a flag with its post, and two Undos put all three back" {
  set_time_limit(120s)
  tab = with_post(post_shadow)
  draw_wire(tab, [(600.0, 180.0), (700.0, 180.0)], [(727.0, 547.0), (814.0, 547.0)])
  before = kept(tab)
  reshadow(tab, "Wire 1", near_shadow)
  expect depths(kept_wire(tab, 2))[0].is_near(801.0, 1.0) and kept_wire(tab, 2).sketch.hangs_on(1)
  expect tab.texts(css(".tile small")) == ["11% guess"] and tab.has_text("Wire 2", "11% guess")
  expect hand.notices(tab) == ["Wire 2 slid to stay hooked."]

  reshadow(tab, "Wire 2", [(705.0, 590.0), (738.0, 577.0)])
  expect not tab.has_text("Wire 2", "guess")
    and hand.notices(tab).has("Wire 3 slid to stay hooked.")
  expect depths(kept_wire(tab, 3))[0].is_near(801.0, 2.0) and kept_wire(tab, 3).sketch.hangs_on(2)
  for _ in 0..2 { tab.click("Undo") }
  expect kept(tab) == before
}

test "a post that was drawn from above comes loose where it is, until Undo" {
  set_time_limit(120s)
  tab = with_rod()
  for _ in 0..4 { tab.press("up") }
  draw_guess(tab, post)
  hooked = kept_wire(tab, 2)
  expect hooked.sketch.hangs_on(1)
  reshadow(tab, "Wire 1", near_shadow)
  loose = kept_wire(tab, 2)
  expect loose.places == hooked.places and loose.sketch.start_hook?.is_loose() == true
  expect hand.notices(tab) == ["Wire 2 came loose."] and shows_loose_post(tab)
  tab.click("Undo")
  expect kept_wire(tab, 2) == hooked and not shows_loose_post(tab)
  expect tab.count(css(".tile circle, .tile .loose")) == 0

  tab.click("Redo")
  friend = open_still(address: hand.link_from(tab), browser: "friend")
  tab.reload()
  expect shows_loose_post(tab) and shows_loose_post(friend)
  expect hand.link_from(friend) == hand.link_from(tab)
}

test "a saved picture doesn't mark a loose end" {
  set_time_limit(120s)
  (loose, free) = (with_post(post_shadow), open_still(browser: "free"))
  pick(loose, "Wire 1", "Remove it")
  expect shows_loose_post(loose)

  // This is the same wire, but it's held by nothing.
  var same = saved.Saved.of(kept(loose))
  same.wires[0].loose_start = none
  same.wires[0].shadow = none
  same.wires[0].depth = 880.0
  free.store(:local, "sculpture", json.encode(same))
  same.wires[0].loose_start = 880.0
  loose.store(:local, "sculpture", json.encode(same))
  for tab in [loose, free] {
    tab.reload()
    pick(tab, "Share", "Save a picture")
    expect test_tabs.becomes_true(5s, () => tab.downloads().size == 1)
  }

  expect hand.is_loose_at(loose, 600.0, 300.0) and not hand.is_loose_at(free, 600.0, 300.0)
  expect loose.downloads()[0].body == free.downloads()[0].body
}

test "a post whose rod is removed stays as it was, on the shelf too, until it's unhooked" {
  set_time_limit(120s)
  tab = with_post(far_shadow)
  hooked = kept_wire(tab, 2)
  pick(tab, "Wire 2", "Unhook its start")
  free = kept_wire(tab, 2)
  tab.click("Undo")

  pick(tab, "Wire 1", "Remove it")
  loose = kept_wire(tab, 2)
  expect loose.places == hooked.places and loose.guesses == hooked.guesses
  expect wire_count(tab) == 1 and mark_at(tab, 700.0, 300.0) == :nothing
  link = hand.link_from(tab)
  pick(tab, "More", "Start over")
  pick(tab, "My sculptures", "1 wire")
  expect shows_loose_post(tab)
    and tab.has_text("Wire 2", "79% guess")
    and hand.link_from(tab) == link

  pick(tab, "Wire 2", "Unhook its start")
  expect kept_wire(tab, 2).places == free.places and not shows_loose_post(tab)
  pick(tab, "My sculptures", "1 wire")
  expect shows_loose_post(tab) and hand.link_from(tab) == link
}

test "a loose end follows a new shadow, but stays loose if that's called off" {
  set_time_limit(120s)
  tab = with_post(post_shadow)

  // The post isn't loose just because its rod is waiting for a shadow.
  pick(tab, "Wire 1", "Redraw its shadow")
  expect not hand.is_loose_at(tab, 600.0, 300.0)
  tab.press("escape")

  pick(tab, "Wire 1", "Remove it")
  pick(tab, "Wire 2", "Redraw its shadow")
  tab.click("Keep the old shadow")
  expect shows_loose_post(tab)
  reshadow(tab, "Wire 2", far_shadow)
  expect not shows_loose_post(tab) and depths(kept_wire(tab, 2))[0].is_near(1400.0, 20.0)
}

test "removing a balloon's basket moves none of its hoops, and shelves my rod" {
  set_time_limit(120s)
  tab = with_rod()
  mine = kept(tab)
  pick(tab, "Examples", "A balloon")
  pick(tab, "Wire 1", "Remove it")
  hoops = Example.balloon.build().pieces[1..].flat_map(piece => piece.wire.places)
  expect wire_count(tab) == 3 and kept(tab).places() == hoops
  expect hand.notices(tab).has("Wires 2, 3 and 4 came loose.")
  pick(tab, "My sculptures", "1 wire")
  expect hand.link_from(tab) == "/#wires={saved.to_code(mine)}"
}

test "both ends of an arch slide and come loose, and it keeps its depth until both are unhooked" {
  set_time_limit(120s)
  tab = with_rod()
  draw_guess(tab, hand.arch)
  reshadow(tab, "Wire 1", near_shadow)
  expect hand.notices(tab) == ["Wire 2 slid to stay hooked."]
  for end in [(700.0, 300.0), (500.0, 300.0)] {
    expect hand.depth_at(kept_wire(tab, 2), end).is_near(801.0, 2.0)
  }

  pick(tab, "Wire 1", "Remove it")
  expect [500.0, 700.0].all(x => hand.is_loose_at(tab, x, 300.0))
  tab.reload()
  expect [500.0, 700.0].all(x => hand.is_loose_at(tab, x, 300.0))

  pick(tab, "Wire 2", "Unhook its end")
  expect kept_wire(tab, 2).sketch.loose_ends() == [:start]
  expect depths(kept_wire(tab, 2)).all(depth => depth.is_near(801.0, 2.0))
  pick(tab, "Wire 2", "Unhook its start")
  expect depths(kept_wire(tab, 2)).all(depth => depth.is_near(880.0, 0.001))
}
