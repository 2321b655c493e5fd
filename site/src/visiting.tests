import codec
import json
import test_tabs
import vectors { vec2 }
import ./hand {
  add_guess, draw, draw_wire, link_from, mark_at, open_still, pick, prompt, rod, rod_shadow,
  wire_count, with_rod,
}
import ./rules/saved
import ./rules/sculpture { Sculpture }
import ./rules/sketch { Sketch }
import ./rules/stroke { Stroke }

with test_tabs

test "looking at examples leaves one's own sculpture alone" {
  tab = with_rod()
  pick(tab, "Examples", "A balloon")
  expect prompt(tab) == "A balloon" and wire_count(tab) == 4
  tab.click("Back to mine")
  expect wire_count(tab) == 1 and mark_at(tab, 442.0, 300.0) == :copper

  pick(tab, "Examples", "A cup of tea")
  expect wire_count(tab) == 5
  tab.reload()
  expect wire_count(tab) == 1
}

test "drawing on an example adopts it, and Undo brings one's own back" {
  tab = with_rod()
  pick(tab, "Examples", "A balloon")
  add_guess(tab, 200.0)
  expect wire_count(tab) == 5 and not tab.is_visible("Back to mine")
  tab.click("Undo")
  tab.click("As drawn")
  expect wire_count(tab) == 1 and mark_at(tab, 442.0, 300.0) == :copper
}

test "starting over can be undone" {
  tab = with_rod()
  pick(tab, "More", "Start over")
  expect wire_count(tab) == 0 and prompt(tab) == "Draw a wire in the air"
  tab.click("Undo")
  expect wire_count(tab) == 1
}

test "a link shows a friend the same wire, until they go back to their own" {
  set_time_limit(120s)
  tab = open_still()
  expect tab.is_disabled("Share")
  draw_wire(tab, rod, hand.half_shadow)
  friend = open_still(address: link_from(tab), browser: "friend")
  expect prompt(friend) == "A sculpture for you"
  expect mark_at(friend, 442.0, 300.0) == :copper and hand.is_guess_near(friend, 740.0, 300.0)
  friend.reload()
  expect wire_count(friend) == 1

  friend.click("Draw my own")
  friend.reload()
  expect wire_count(friend) == 0
}

test "a wire that's drawn at the side of a wide window shows on a friend's phone" {
  set_time_limit(120s)
  tab = open_still()
  draw_wire(tab, [(60.0, 400.0), (260.0, 400.0)], [(130.0, 560.0), (380.0, 560.0)])
  friend = open_still(browser: "friend")
  friend.resize(390, 800)
  friend.visit(link_from(tab))
  expect mark_at(friend, 40.0, 400.0) == :copper and mark_at(friend, 1.0, 400.0) == :nothing
}

test "a link that was cut short says so, and harms nothing" {
  tab = with_rod()
  tab.visit(link_from(tab).first_bytes(200))
  expect tab.is_visible("That link is damaged, or was cut short.") and wire_count(tab) == 1
}

// The second wire is hooked at this depth onto the first, which is nowhere near it.
fn with_false_hook(depth: F64) -> Text {
  var work = Sculpture()
  work.add(1, Sketch { line: Stroke.through([vec2(-200.0, -100.0), vec2(-170.0, -100.0)]) })
  work.add(2, Sketch { line: Stroke.through([vec2(300.0, 200.0), vec2(300.0, 100.0)]) })
  var kept = saved.Saved.of(work)
  kept.wires[1].start = saved.SavedHook { wire: 0, depth }
  json.encode(kept)
}

test "a link with a hook under the clouds is refused" {
  tab = open_still(address: "/#wires={codec.base64_url(with_false_hook(5000.0))}")
  expect tab.is_visible("That link is damaged, or was cut short.") and wire_count(tab) == 0
}

test "a kept sculpture whose hook is off its wire opens with both wires free" {
  tab = open_still()
  tab.store(:local, "sculpture", with_false_hook(500.0))
  tab.reload()
  expect hand.kept_wire(tab, 2).sketch.start_hook is none
  pick(tab, "Wire 1", "Remove it")
  expect wire_count(tab) == 1
}

test "a saved picture is a PNG of the window's size" {
  tab = with_rod()
  pick(tab, "Share", "Save a picture")
  expect test_tabs.becomes_true(5s, () => tab.downloads().size == 1)
  file = tab.downloads()[0]
  expect file.name == "wire-sculpture.png"
    and file.body.be32(16) == 1280
    and file.body.be32(20) == 800
}

test "opening a link to one's own sculpture drops a line that was waiting for its shadow" {
  tab = with_rod()
  link = link_from(tab)
  draw(tab, [(200.0, 200.0), (300.0, 200.0)])
  tab.visit(link)
  expect prompt(tab) == "A sculpture for you" and mark_at(tab, 250.0, 200.0) == :nothing
}

test "a full sculpture takes no more wires, but one of them can get a new shadow" {
  var full = Sculpture()
  line = Stroke.through([vec2(-200.0, -100.0), vec2(-170.0, -100.0)])
  for number in 1..=60 { full.add(number, Sketch { line }) }
  tab = open_still(address: "/#wires={saved.to_code(full)}")
  tab.click("Draw")
  draw(tab, [(200.0, 200.0), (300.0, 200.0)])
  expect tab.is_visible("A sculpture holds 60 wires. Remove one to draw another.")
  pick(tab, "Wire 1", "Redraw its shadow")
  draw(tab, rod_shadow)
  expect wire_count(tab) == 60 and tab.count(test_tabs.css(".tile small")) == 59
}
