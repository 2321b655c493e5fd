import test_tabs { BrowserTab, css }
import ./hand { draw, draw_wire, mark_at, open_still, pick, rod, rod_shadow, wire_count }

with test_tabs

// What each entry says, from the first to the last.
fn shelf_of(tab: BrowserTab) -> List<Text> {
  tab.click("My sculptures")
  entries = tab.texts(css(".shelf .entry"))
  tab.click("Close")
  entries
}

// `place` counts from 1.
fn visit_shelved(tab: BrowserTab, place: Int) {
  pick(tab, "My sculptures", css(".shelf li:nth-child({place}) .entry"))
}

fn add_guess(tab: BrowserTab, y: F64) {
  tab.click("Draw")
  draw(tab, [(200.0, y), (300.0, y)])
  tab.click("Just guess")
}

fn shows_only_rod(tab: BrowserTab) -> Bool {
  wire_count(tab) == 1
    and tab.count(css(".tile small")) == 0
    and [442.0, 758.0].all(x => mark_at(tab, x, 300.0) == :copper)
    and [432.0, 768.0].all(x => mark_at(tab, x, 300.0) == :nothing)
}

fn with_rod() -> BrowserTab {
  tab = open_still()
  draw_wire(tab, rod, rod_shadow)
  tab
}

test "after drawing on an example and reloading, my sculpture is on the shelf" {
  set_time_limit(120s)
  tab = with_rod()
  pick(tab, "Examples", "A balloon")
  add_guess(tab, 200.0)
  tab.reload()
  expect wire_count(tab) == 5
  expect shelf_of(tab) == ["1 wire"]
  visit_shelved(tab, 1)
  tab.click("As drawn")
  expect shows_only_rod(tab)
  tab.click("Back to mine")
  expect wire_count(tab) == 5
}
