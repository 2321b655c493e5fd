import test_tabs { css }
import ./hand {
  draw, draw_wire, half_shadow, is_guess_near, mark_at, open_still, rod, rod_shadow, wire_count,
  with_rod,
}

with test_tabs

test "Undo takes back a line that has no shadow, and then the wire before it" {
  tab = open_still()
  expect tab.is_disabled("Undo")
  draw_wire(tab, rod, rod_shadow)
  draw(tab, [(300.0, 200.0), (400.0, 200.0)])
  tab.click("Undo")
  expect mark_at(tab, 350.0, 200.0) == :nothing and wire_count(tab) == 1
  tab.press("ctrl+z")
  expect mark_at(tab, 600.0, 300.0) == :nothing and wire_count(tab) == 0
  tab.click("Redo")
  expect mark_at(tab, 600.0, 300.0) == :copper and tab.is_disabled("Redo")
}

test "a second try at a shadow replaces the first, and can be called off or undone" {
  tab = open_still()
  draw_wire(tab, rod, half_shadow)

  // The ray from the shadow's end meets the wire at 580, and a reach takes that to 601.
  expect tab.texts(css(".tile small")) == ["50% guess"]
  tab.click("Try the shadow again")
  expect mark_at(tab, 500.0, 300.0) == :flat_line
  tab.click("Keep the old shadow")
  expect mark_at(tab, 500.0, 300.0) == :copper

  for key in ["w", "left", "left", "shift+down"] { tab.press(key) }
  tab.click("Wire 1")
  tab.click("Redraw its shadow")
  draw(tab, rod_shadow)
  expect wire_count(tab) == 1 and tab.count(css(".tile small")) == 0
  expect mark_at(tab, 745.0, 300.0) == :copper
  tab.click("Undo")
  expect is_guess_near(tab, 740.0, 300.0)
}

test "each wire keeps its own metal, and its own viewpoint" {
  tab = with_rod()
  for key in ["left", "left", "left"] { tab.press(key) }
  draw(tab, [(300.0, 200.0), (400.0, 100.0)])
  tab.click("Metal")
  tab.click("Verdigris")
  draw(tab, [(400.0, 660.0), (800.0, 660.0)])
  tab.click("Wire 1")
  tab.click("See it as drawn")
  expect mark_at(tab, 442.0, 300.0) == :copper and mark_at(tab, 302.0, 198.0) == :nothing
  tab.click("As drawn")
  expect mark_at(tab, 302.0, 198.0) == :green and mark_at(tab, 398.0, 102.0) == :green
}

test "a wire passes in front of another if its shadow was drawn lower, and behind if higher" {
  tab = with_rod()
  tab.click("Metal")
  tab.click("Verdigris")
  draw_wire(tab, [(600.0, 240.0), (600.0, 360.0)], [(749.0, 660.0), (711.0, 660.0)])
  draw_wire(tab, [(500.0, 240.0), (500.0, 360.0)], [(594.0, 480.0), (549.0, 480.0)])
  expect mark_at(tab, 600.0, 300.0) == :green
  expect mark_at(tab, 500.0, 300.0) == :copper and mark_at(tab, 500.0, 290.0) == :green
}

test "a metal has its color in the toolbar, and a darker one in a thumbnail and on the shelf" {
  set_time_limit(120s)
  tab = open_still()
  for button in ["Walk", "Pick up the pencil", "Metal", "Iron"] { tab.click(button) }
  draw_wire(tab, rod, rod_shadow)
  expect tab.attribute(css(".toolbar > button .swatch"), "style")
    == "background-color: rgb(65, 71, 93);"
  expect tab.attribute(css(".tile polyline"), "stroke") == "hsl(228 18% 25%)"
  for button in ["More", "Start over", "My sculptures"] { tab.click(button) }
  expect tab.attribute(css(".shelf polyline"), "stroke") == "hsl(228 18% 25%)"
}
