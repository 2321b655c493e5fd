import test_tabs
import ./hand { draw, draw_wire, mark_at, open_still, prompt, rod, rod_shadow, wire_count }

with test_tabs

const asking_for_shadow = "Now draw its shadow on the clouds"

// This starts on the rod.
const post: List<hand.Pixel> = [(600.0, 300.0), (600.0, 180.0)]

test "Redo brings back a line that Undo dropped before its shadow" {
  tab = open_still()
  draw(tab, rod)
  tab.click("Undo")
  expect mark_at(tab, 600.0, 300.0) == :nothing and tab.is_enabled("Redo")
  tab.click("Redo")
  expect mark_at(tab, 600.0, 300.0) == :flat_line and prompt(tab) == asking_for_shadow
  draw(tab, rod_shadow)
  expect mark_at(tab, 600.0, 300.0) == :copper and tab.is_disabled("Redo")
}

test "a hooked line comes back with its view and its sun, and is still hooked" {
  tab = open_still()
  draw_wire(tab, rod, rod_shadow)
  draw(tab, post)
  for key in ["escape", "left", "shift+down"] { tab.press(key) }
  expect tab.is_visible("Sun 62° up") and mark_at(tab, 758.0, 300.0) == :nothing
  expect tab.is_enabled("Redo")
  tab.click("Redo")
  expect tab.is_visible("Sun 70° up") and mark_at(tab, 758.0, 300.0) == :copper
  expect mark_at(tab, 600.0, 220.0) == :flat_line and prompt(tab) == asking_for_shadow
  tab.click("Just guess")
  tab.click("Wire 1")
  expect wire_count(tab) == 2 and tab.is_visible("Another wire hangs on this one.")
}
