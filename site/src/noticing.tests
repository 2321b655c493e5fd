import test_tabs { BrowserTab, css, wait }
import vectors { vec2 }
import ./hand { pick, stroke_by_finger, with_rod }
import ./rules/frame { Frame }
import ./rules/space { Point }

with test_tabs

fn start_over_and_undo(tab: BrowserTab) {
  pick(tab, "More", "Start over")
  tab.press("ctrl+z")
}

test "a notice that's repeated shows once, and for all of its time" {
  set_time_limit(120s)
  tab = with_rod()
  start_over_and_undo(tab)
  wait(8s)
  start_over_and_undo(tab)
  expect hand.notices(tab) == ["You've started over. The one that you had is in My sculptures."]
  wait(8s)
  expect hand.notices(tab).size == 1
  tab.click("Dismiss")
  start_over_and_undo(tab)
  expect hand.notices(tab).size == 1
}

test "notices keep off the shelf, however long it is" {
  set_time_limit(120s)
  tab = with_rod()
  pick(tab, "Share", "Copy a link")
  pick(tab, "More", "Start over")
  entry =
    tab.stored_keys(:local).first_where(key => key.starts_with("shelf/")) else panic("it's shelved")
  tab.click("My sculptures")
  for count in [1, 12] {
    for at in 1..count { tab.store(:local, "shelf/{at}-a", tab.stored(:local, entry)) }
    for (width, height) in [(390, 800), (320, 600), (740, 360), (1280, 800)] {
      tab.resize(width, height)
      strip = tab.bounding_box(css(".toasts"))
      expect hand.notices(tab).size == 2 and not strip.overlaps(tab.bounding_box(css(".shelf")))
      newest = tab.bounding_box(css(".toast", showing: "You've started over."))
      expect newest.y >= strip.y and newest.y + newest.height <= strip.y + strip.height
    }
  }
}

test "on a phone, a finger touches up a shadow, and notices keep off that and Done" {
  set_time_limit(120s)
  (width, height) = each((390, 800), (320, 600), (740, 360))
  (tab, size) = (hand.with_post(hand.post_shadow), Frame { width: F64(width), height: F64(height) })
  tab.resize(width, height)
  for target in ["Wire 1", "Touch up its shadow"] { tab.tap(target) }
  tab.press("shift+down")
  stroke_by_finger(tab, size, [vec2(-250.0, 120.0), vec2(-200.0, 120.0)])
  stroke_by_finger(tab, size, [vec2(-20.0, 160.0), vec2(70.0, 200.0), vec2(140.0, 160.0)])
  expect hand.notices(tab).size == 3 and hand.notices(tab)[0] == "Wire 2 slid to stay hooked."

  (strip, newest) = (tab.bounding_box(css(".toasts")), tab.bounding_boxes(css(".toast"))[0])
  expect strip.y + strip.height < size.pixel_at(vec2(0.0, 160.0 - 18.0)).y
  expect newest.y + newest.height <= strip.y + strip.height
  expect not strip.overlaps(tab.bounding_box("Done"))
  tab.tap("Done")
  expect hand.prompt(tab) == "Walk around it, or draw another"
}

test "a notice doesn't get in the way of a shadow that's being redrawn" {
  set_time_limit(120s)
  (tab, size) = (hand.with_post(hand.post_shadow), Frame { width: 320.0, height: 600.0 })
  tab.resize(320, 600)
  for y in [190.0, 160.0] {
    pick(tab, "Wire 1", "Redraw its shadow")
    stroke_by_finger(tab, size, [vec2(-85.0, y), vec2(205.0, y)])
    expect hand.notices(tab) == ["Wire 2 slid to stay hooked."]
  }

  expect tab.count(css(".tile small")) == 0
}
