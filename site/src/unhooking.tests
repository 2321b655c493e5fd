import test_tabs { BrowserTab, css }
import ./hand {
  arch, depths, draw, draw_guess, far_shadow, kept, kept_wire, pick, post, with_post, with_rod,
}

with test_tabs

test "an unhooked post follows its shadow, whether that's drawn before or after" {
  set_time_limit(120s)
  tab = with_post(far_shadow)
  expect tab.has_text("Wire 2", "79% guess")
  pick(tab, "Wire 2", "Unhook its start")
  after = kept(tab)
  expect tab.count(css(".tile small, .tile .loose")) == 0
    and not hand.is_loose_at(tab, 600.0, 300.0)
  expect depths(kept_wire(tab, 2)).all(depth => depth.is_near(1400.0, 20.0))
  tab.click("Undo")
  expect tab.has_text("Wire 2", "79% guess")

  tab.click("Undo")
  draw(tab, post)
  tab.click("Unhook its start")
  draw(tab, far_shadow)
  expect kept(tab) == after
}

fn offers(tab: BrowserTab) -> List<Text> { tab.texts(css("button", showing: "Unhook")) }

// Each tag's words, and the pixel that it rings.
fn tags(tab: BrowserTab) -> List<(Text, F64, F64)> {
  if tab.count(css(".end-tag")) == 0 { return [] }
  (words, boxes) = (tab.texts(css(".end-tag")), tab.bounding_boxes(css(".end-tag")))
  List.filled_by(words.size, at => {
    box = boxes[at]
    (words[at], (box.x + box.width / 2.0).round(), (box.y + box.height / 2.0).round())
  })
}

test "only a held end is offered, and the page shows which it is" {
  set_time_limit(120s)
  tab = with_rod()
  draw(tab, arch)
  expect offers(tab) == ["Unhook its start", "Unhook its end"]
  expect tags(tab) == [("its start", 700.0, 300.0), ("its end", 500.0, 300.0)]
  tab.click("Just guess")
  tab.click("Wire 1")
  expect offers(tab) == [] and tags(tab) == []
  tab.press("escape")
  tab.click("Wire 2")
  expect tags(tab) == [("its start", 700.0, 300.0), ("its end", 500.0, 300.0)]
  tab.click("Unhook its end")
  expect tags(tab) == [] and kept_wire(tab, 2).sketch.held_ends() == [:start]
  tab.click("Wire 2")
  expect offers(tab) == ["Unhook its start"]
}

test "unhooking a waiting line is a step of its own, which leaves the sun and the metal alone" {
  set_time_limit(120s)
  tab = with_rod()
  draw(tab, arch)
  tab.press_in("Unhook its end", "enter")
  tab.press("shift+down")
  pick(tab, "Metal", "Iron")
  tab.click("Undo")
  expect offers(tab) == ["Unhook its start", "Unhook its end"]
  tab.click("Undo")
  expect offers(tab) == [] and hand.wire_count(tab) == 1
  for _ in 0..2 { tab.click("Redo") }
  expect offers(tab) == ["Unhook its start"] and tab.is_disabled("Redo")
  tab.click("Just guess")
  drawn = kept_wire(tab, 2).sketch
  expect drawn.held_ends() == [:start] and drawn.metal == :iron and drawn.light.height < 1.1

  // The next line has none of this one's steps.
  draw(tab, [(200.0, 200.0), (300.0, 200.0)])
  tab.click("Undo")
  expect hand.prompt(tab) == "The pink dots are a guess"
}

test "unhooking a post by keyboard takes its flag with it, in one step" {
  set_time_limit(120s)
  tab = with_post(hand.post_shadow)
  draw_guess(tab, [(600.0, 260.0), (700.0, 240.0)])
  pick(tab, "Wire 2", "Redraw its shadow")
  draw(tab, far_shadow)
  before = kept(tab)
  tab.press_in("Wire 2", "enter")
  for key in ["u", "enter"] { tab.press(key) }
  expect depths(kept_wire(tab, 3))[0].is_near(1400.0, 20.0) and kept_wire(tab, 3).sketch.hangs_on(2)
  tab.press("ctrl+z")
  expect kept(tab) == before
}
