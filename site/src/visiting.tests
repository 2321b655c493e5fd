import test_tabs { BrowserTab }
import ./hand { draw, draw_wire, mark_at, open_still, prompt, rod, rod_shadow, wire_count }

with test_tabs

fn pick(tab: BrowserTab, menu: Str, item: Str) {
  tab.click(menu)
  tab.click(item)
}

test "looking at examples leaves one's own sculpture alone" {
  tab = open_still()
  draw_wire(tab, rod, rod_shadow)
  pick(tab, "Examples", "A balloon")
  expect prompt(tab) == "A balloon" and wire_count(tab) == 4
  tab.click("Back to mine")
  expect wire_count(tab) == 1 and mark_at(tab, 442.0, 300.0) == :copper

  pick(tab, "Examples", "A cup of tea")
  expect wire_count(tab) == 5
  tab.reload()
  expect wire_count(tab) == 1
}

test "drawing on an example adopts it, and Undo brings one's own back" {
  tab = open_still()
  draw_wire(tab, rod, rod_shadow)
  pick(tab, "Examples", "A balloon")
  tab.click("Draw")
  draw(tab, [(200.0, 200.0), (300.0, 200.0)])
  tab.click("Just guess")
  expect wire_count(tab) == 5 and not tab.is_visible("Back to mine")
  tab.click("Undo")
  tab.click("As drawn")
  expect wire_count(tab) == 1 and mark_at(tab, 442.0, 300.0) == :copper
}

test "starting over can be undone" {
  tab = open_still()
  draw_wire(tab, rod, rod_shadow)
  pick(tab, "More", "Start over")
  expect wire_count(tab) == 0 and prompt(tab) == "Draw a wire in the air"
  tab.click("Undo")
  expect wire_count(tab) == 1
}
