import test_tabs { BrowserTab, css }
import ./hand { draw, draw_wire, mark_at, open_still, slant, slant_shadow }

with test_tabs

// Drags the sun to 45 degrees up, on the right.
fn put_sun_on_the_right(tab: BrowserTab) {
  tab.point_at(css("#dial"), -10.0, 0.0)
  tab.pointer_down()
  tab.point_at(css("#dial"), 26.35, 0.0)
  tab.pointer_up()
}

test "moving the sun moves the shadow and leaves the wire, until As drawn puts it back" {
  tab = open_still()
  draw_wire(tab, slant, slant_shadow)
  expect tab.is_visible("Sun 70° up") and mark_at(tab, 727.0, 572.0) == :shadow

  put_sun_on_the_right(tab)
  tab.point_at(css("#dial"), 0.0, 40.0)
  expect tab.is_visible("Sun 45° up")
  expect mark_at(tab, 378.0, 584.0) == :shadow and mark_at(tab, 727.0, 572.0) == :nothing
  expect mark_at(tab, 640.0, 322.0) == :copper

  tab.click("As drawn")
  expect tab.is_visible("Sun 70° up") and mark_at(tab, 727.0, 572.0) == :shadow
}

test "a shadow is read by the sun that it's drawn under" {
  tab = open_still()
  draw(tab, slant)
  put_sun_on_the_right(tab)
  draw(tab, [(139.0, 677.0), (532.0, 524.0)])
  expect mark_at(tab, 470.0, 343.0) == :copper and mark_at(tab, 746.0, 309.0) == :copper
}

test "the keys move the sun, but not while a shadow is half drawn" {
  tab = open_still()
  tab.press("shift+down")
  expect tab.is_visible("Sun 62° up")
  draw(tab, slant)
  hand.begin(tab, slant_shadow)
  tab.press("shift+down")
  expect tab.is_visible("Sun 62° up")
}

// The clouds are white or blue, so only the halo's gold ring has much less blue than red.
fn has_gold_between(tab: BrowserTab, left: Int, right: Int, y: F64) -> Bool {
  for x in left..right by 8 {
    color = tab.color_at(css("#sky"), F64(x), y)
    if color.g > color.b + 25 and color.r > color.b + 45 { return true }
  }

  false
}

test "a halo appears on both sides of the shadow, and follows it" {
  tab = open_still()
  expect not has_gold_between(tab, 900, 1100, 572.0)
  draw_wire(tab, slant, slant_shadow)
  expect has_gold_between(tab, 360, 560, 572.0) and has_gold_between(tab, 900, 1100, 572.0)

  put_sun_on_the_right(tab)
  expect has_gold_between(tab, 560, 760, 584.0) and not has_gold_between(tab, 900, 1100, 572.0)
}

test "the sun stops low and high, and neither moves the wire" {
  set_time_limit(120s)
  tab = hand.with_rod()
  for (key, words) in [("shift+down", "Sun 11° up"), ("shift+up", "Sun 88° up")] {
    for _ in 0..20 { tab.press(key) }
    expect tab.is_visible(words)
  }

  tab.click("As drawn")
  expect tab.is_visible("Sun 70° up") and hand.shows_only_rod(tab)
  expect hand.depths(hand.kept_wire(tab, 1)).all(depth => depth.is_near(887.0, 4.0))
}
