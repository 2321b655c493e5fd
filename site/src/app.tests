import test_tabs { css, open_tab, wait }
import ./hand

with test_tabs

test "there's blue sky above pale clouds" {
  tab = open_tab("/")
  wait(100ms)
  (above, below) = (tab.color_at(css("#sky"), 640.0, 40.0), tab.color_at(css("#sky"), 640.0, 600.0))
  expect above.b > above.r + 80
  expect below.r > 150 and below.g > 150 and below.b > 200
}

test "the demonstration goes through its three parts, and over again" {
  set_time_limit(120s)
  tab = open_tab("/")
  tab.set_frame_rate(2)
  for (time, words) in [(1s, "Draw its shadow"), (4s, "Walk around it"), (6s, "Draw a line")] {
    wait(time)
    expect tab.texts(css(".playing")) == [words]
  }

  expect hand.wire_count(tab) == 0 and tab.stored_keys(:local).is_empty()
}

test "drawing ends the demonstration for good, even in the middle of its walk" {
  set_time_limit(120s)
  tab = open_tab("/")
  tab.set_frame_rate(2)
  wait(5s)
  hand.draw_wire(tab, hand.rod, hand.rod_shadow)
  wait(5s)
  expect hand.wire_count(tab) == 1 and hand.mark_at(tab, 442.0, 300.0) == :copper
  tab.click("Undo")
  wait(1s)
  expect tab.count(css(".playing")) == 0
}

test "README.md's first wire goes as it says" {
  set_time_limit(120s)
  tab = open_tab("/")
  tab.set_frame_rate(5)
  expect tab.count(css(".playing")) == 1
  hand.draw(tab, [(440.0, 300.0), (760.0, 300.0)])
  expect hand.prompt(tab) == "Now draw its shadow on the clouds"
  hand.draw(tab, [(550.0, 560.0), (840.0, 560.0)])
  expect hand.prompt(tab) == "Walk around it, or draw another"
  for _ in 0..3 { tab.press("left") }
  wait(1s)
  expect not hand.shows_rod(tab)
  tab.click("As drawn")
  wait(2s)
  expect hand.shows_only_rod(tab)
}

test "the help can be read while a wire waits for its shadow" {
  tab = hand.open_still()
  hand.draw(tab, hand.rod)
  tab.click("More")
  tab.click("How it works")
  expect tab.has_text(css("dialog"), "Follow the rays.")
  expect tab.has_text(css("dialog"), "from under the line's start, the same way round")
  expect ["Touch up a shadow", "unhook that end", "a loose end", "Open the ring"].all(
    words => tab.has_text(css("dialog"), words)
  )
  tab.press("escape")
  tab.click("Metal")
  tab.press("escape")
  expect tab.count(css("dialog")) == 0 and hand.mark_at(tab, 600.0, 300.0) == :flat_line
}

test "a wire keeps its shape when the window changes, and the controls fit a phone" {
  tab = hand.with_rod()

  // The picture is now three fifths of the size, about a middle at (180, 360).
  tab.resize(360, 720, pixel_ratio: 2.0)
  wait(100ms)
  expect hand.mark_at(tab, 61.0, 300.0) == :copper and hand.mark_at(tab, 251.0, 300.0) == :copper
  expect hand.mark_at(tab, 54.0, 300.0) == :nothing and hand.mark_at(tab, 258.0, 300.0) == :nothing
  hand.draw(tab, [(100.0, 230.0), (200.0, 230.0)])
  expect hand.mark_at(tab, 198.0, 230.0) == :flat_line

  boxes = tab.bounding_boxes(css("h1, nav, .prompt, .toolbar, .tile, figure"))
  for at, box in boxes {
    expect box.x >= 0.0 and box.x + box.width <= 360.0
    expect not boxes[..at].any(other => other.overlaps(box))
  }
}

test "nothing that's pressed at random breaks the page" {
  set_time_limit(120s)
  tab = hand.open_still()
  hand.draw_wire(tab, hand.rod, hand.half_shadow)
  expect tab.run_random_steps(60) succeeds
}
