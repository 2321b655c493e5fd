import test_tabs { css, open_tab, wait }
import ./hand

with test_tabs

test "there's blue sky above pale clouds" {
  tab = open_tab("/")
  wait(100ms)
  (above, below) = (tab.color_at(css("#sky"), 640.0, 40.0), tab.color_at(css("#sky"), 640.0, 600.0))
  expect above.b > above.r + 80
  expect below.r > 150 and below.g > 150 and below.b > 200
}

test "the demonstration goes through its three parts, and over again" {
  set_time_limit(120s)
  tab = open_tab("/")
  tab.set_frame_rate(2)
  for (time, words) in [(1s, "Draw its shadow"), (4s, "Walk around it"), (6s, "Draw a line")] {
    wait(time)
    expect tab.texts(css(".playing")) == [words]
  }

  expect hand.wire_count(tab) == 0 and tab.stored_keys(:local).is_empty()
}

test "drawing ends the demonstration for good, even in the middle of its walk" {
  set_time_limit(120s)
  tab = open_tab("/")
  tab.set_frame_rate(2)
  wait(5s)
  hand.draw_wire(tab, hand.rod, hand.rod_shadow)
  wait(5s)
  expect hand.wire_count(tab) == 1 and hand.mark_at(tab, 442.0, 300.0) == :copper
  tab.click("Undo")
  wait(1s)
  expect tab.count(css(".playing")) == 0
}
