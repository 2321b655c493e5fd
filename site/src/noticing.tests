import test_tabs { BrowserTab, css, wait }
import ./hand { draw_wire, open_still, pick, rod, rod_shadow }

with test_tabs

fn start_over_and_undo(tab: BrowserTab) {
  pick(tab, "More", "Start over")
  tab.press("ctrl+z")
}

test "a notice that's repeated shows once, and for all of its time" {
  set_time_limit(120s)
  tab = open_still()
  draw_wire(tab, rod, rod_shadow)
  start_over_and_undo(tab)
  wait(8s)
  start_over_and_undo(tab)
  expect hand.notices(tab) == ["You've started over. The one that you had is in My sculptures."]
  wait(8s)
  expect hand.notices(tab).size == 1
  tab.click("Dismiss")
  start_over_and_undo(tab)
  expect hand.notices(tab).size == 1
}

test "notices keep off the shelf, however long it is" {
  set_time_limit(120s)
  tab = open_still()
  draw_wire(tab, rod, rod_shadow)
  pick(tab, "Share", "Copy a link")
  pick(tab, "More", "Start over")
  entry =
    tab.stored_keys(:local).first_where(key => key.starts_with("shelf/")) else panic("it's shelved")
  tab.click("My sculptures")
  for count in [1, 12] {
    for at in 1..count { tab.store(:local, "shelf/{at}-a", tab.stored(:local, entry)) }
    for (width, height) in [(390, 800), (320, 600), (740, 360), (1280, 800)] {
      tab.resize(width, height)
      strip = tab.bounding_box(css(".toasts"))
      expect hand.notices(tab).size == 2 and not strip.overlaps(tab.bounding_box(css(".shelf")))
      newest = tab.bounding_box(css(".toast", showing: "You've started over."))
      expect newest.y >= strip.y and newest.y + newest.height <= strip.y + strip.height
    }
  }
}
