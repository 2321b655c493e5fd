import json
import test_tabs
import ./hand {
  draw, draw_guess, draw_wire, mark_at, open_still, rod, rod_shadow, wire_count, with_rod,
}
import ./rules/saved { Saved, SavedStroke, SavedWire }

with test_tabs

test "after a reload, the sculpture shows from where its newest wire was drawn" {
  tab = open_still()
  for key in ["right", "right", "shift+down"] { tab.press(key) }
  draw_wire(tab, rod, [(450.0, 560.0), (950.0, 560.0)])
  tab.reload()
  expect mark_at(tab, 442.0, 300.0) == :copper and mark_at(tab, 758.0, 300.0) == :copper
  expect tab.is_visible("Sun 62° up")
}

test "Undo and Redo are saved too" {
  tab = with_rod()
  tab.click("Undo")
  expect wire_count(open_still()) == 0
  tab.click("Redo")
  tab.reload()
  expect wire_count(tab) == 1
}

test "two tabs work on one sculpture, and neither can undo the other's wire" {
  (first, second) = (open_still(), open_still())
  draw_wire(first, rod, rod_shadow)
  draw_wire(second, [(500.0, 200.0), (700.0, 200.0)], rod_shadow)
  expect wire_count(first) == 2 and first.is_disabled("Undo")

  // This line hangs on a wire that the other tab removes before its shadow is finished.
  draw(first, [(600.0, 300.0), (700.0, 400.0)])
  hand.begin(first, rod_shadow)
  second.click("Wire 1")
  second.click("Remove it")
  first.pointer_up()
  expect wire_count(first) == 1 and wire_count(second) == 1
}

// The first version let a pen that was dragged far below a low eye's window go on drawing.
test "a sculpture isn't lost because the end of one old line is under the clouds" {
  tab = with_rod()
  var kept = json.decode<Saved>(tab.stored(:local, "sculpture") else panic("it was saved"))
  line = SavedStroke { x: 0, y: 0, moves: List.filled_by(420, at => u8(128 + at % 2 * 24)) }
  kept.wires.push(SavedWire { ..kept.wires[0], eye: (0.0, 90.0, -860.0), tilt: 0.0, line })
  tab.store(:local, "sculpture", json.encode(kept))
  tab.reload()
  expect wire_count(tab) == 2 and tab.count(test_tabs.css(".toast")) == 0
}

test "saved text that's damaged says so, and leaves an empty sky to draw in" {
  tab = open_still()
  tab.store(:local, "sculpture", `{"wires":[{"eye":7}]}`)
  tab.reload()
  expect wire_count(tab) == 0
  expect tab.is_visible("The sculpture that this browser kept is damaged, and can't be opened.")
  draw_wire(tab, rod, rod_shadow)
  expect wire_count(tab) == 1
}

test "a new shadow is called off if another tab hangs a wire on the old one" {
  (first, second) = (open_still(), open_still())
  draw_wire(first, rod, hand.half_shadow)
  first.click("Try the shadow again")
  hand.begin(first, rod_shadow)
  draw_guess(second, [(500.0, 300.0), (500.0, 200.0)])
  first.pointer_up()
  expect wire_count(first) == 2 and mark_at(first, 460.0, 300.0) == :copper
  expect first.texts(test_tabs.css(".tile small")) == ["50% guess", "100% guess"]
}

test "a wire keeps its number through a new shadow, a removal and a reload" {
  set_time_limit(120s)
  tab = open_still()
  draw_wire(tab, [(200.0, 200.0), (300.0, 200.0)], rod_shadow)
  draw_wire(tab, rod, rod_shadow)
  for key in ["right", "right"] { tab.press(key) }
  draw_guess(tab, [(900.0, 200.0), (1000.0, 200.0)])
  hand.pick(tab, "Wire 2", "Redraw its shadow")
  draw(tab, hand.half_shadow)
  hand.pick(tab, "Wire 1", "Remove it")
  tab.reload()
  expect tab.has_text("Wire 2", "50% guess") and tab.has_text("Wire 3", "100% guess")

  // The page opens at the wire that was last worked on.
  expect mark_at(tab, 442.0, 300.0) == :copper and hand.is_guess_near(tab, 745.0, 300.0)
}
