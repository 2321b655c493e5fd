import test_tabs { BrowserTab, css }
import vectors { vec2 }
import ./hand {
  depths, draw, draw_wire, has_dark_line_at, is_guess_near, kept, kept_wire, mark_at, notices,
  open_still, pick, prompt, rod, with_post, with_rod,
}
import ./rules/wire { Wire }

with test_tabs

const touch_up = "Touch up its shadow"
const bulge: List<hand.Pixel> = [(620.0, 560.0), (710.0, 600.0), (780.0, 560.0)]
const swing: List<hand.Pixel> = [(780.0, 560.0), (852.0, 606.0)]

fn touching_up_rod() -> BrowserTab {
  tab = with_rod()
  pick(tab, "Wire 1", touch_up)
  tab
}

// Each point is matched to the nearest of the shadow's, so even the plain rod varies a little.
fn is_about_887(depth: F64) -> Bool { depth.is_near(887.0, 4.0) }

test "a short shadow is lengthened by a stroke that runs back to it" {
  set_time_limit(120s)
  tab = open_still()
  draw_wire(tab, rod, [(550.0, 560.0), (700.0, 560.0)])
  expect tab.has_text("Wire 1", "42% guess")
  for key in ["left", "up", "shift+down"] { tab.press(key) }
  pick(tab, "Wire 1", touch_up)

  // It shows the sun, the guess, the drawn shadow, and a bright ray to the end that has no shadow.
  expect tab.is_visible("Sun 70° up") and is_guess_near(tab, 740.0, 300.0)
  expect has_dark_line_at(tab, 690.0, 560.0) and not has_dark_line_at(tab, 800.0, 560.0)
  expect tab.color_at(hand.stage(), 811.0, 450.0).a > 100 and mark_at(tab, 498.0, 450.0) == :nothing
  hand.begin(tab, [(840.0, 560.0), (700.0, 560.0)])
  expect tab.has_text("Wire 1", "42% guess")
  tab.pointer_up()
  expect tab.count(css(".tile small")) == 0 and has_dark_line_at(tab, 800.0, 560.0)
  expect depths(kept_wire(tab, 1)).all(is_about_887)

  tab.click("Done")
  expect mark_at(tab, 745.0, 300.0) == :copper and not has_dark_line_at(tab, 800.0, 560.0)
  tab.click("Undo")
  expect tab.has_text("Wire 1", "42% guess") and is_guess_near(tab, 740.0, 300.0)
}

test "a stroke that meets nothing says so, and the next one bends the rod's middle" {
  set_time_limit(120s)
  tab = touching_up_rod()
  before = kept(tab)
  for _ in 0..2 { draw(tab, [(200.0, 700.0), (300.0, 700.0)]) }
  draw(tab, [(700.0, 570.0), (702.0, 570.0)])
  expect kept(tab) == before
  expect notices(tab) == ["Nothing changed, since neither end of that stroke meets the shadow."]

  draw(tab, bulge)
  tab.press("escape")
  bent = depths(kept_wire(tab, 1))
  expect bent.min() is some(least) and least.is_near(792.0, 2.0)
  expect is_about_887(bent[0]) and is_about_887(bent[bent.size - 1])
  expect prompt(tab) == "Walk around it, or draw another"
  for x in [442.0, 520.0, 600.0, 680.0, 758.0] { expect mark_at(tab, x, 300.0) == :copper }
}

test "swinging the rod's end leaves its post where it was" {
  set_time_limit(120s)
  tab = with_post(hand.post_shadow)
  before = kept_wire(tab, 2)
  pick(tab, "Wire 1", touch_up)
  draw(tab, swing)
  expect depths(kept_wire(tab, 1)).last() is some(end) and end.is_near(760.0, 10.0)
  after = kept_wire(tab, 2)
  expect after.sketch.hangs_on(1) and tab.count(css(".tile small")) == 0

  // That's half of a wire's thickness.
  for at, place in after.places { expect (place - before.places[at]).length() < 3.75 }
}

test "each stroke is a step, and touching up goes on until its wire is undone" {
  set_time_limit(120s)
  tab = touching_up_rod()
  first = kept(tab)
  draw(tab, bulge)
  second = kept(tab)

  // This only takes back the stroke that's under way.
  hand.begin(tab, swing)
  tab.press("ctrl+z")
  tab.pointer_up()
  expect kept(tab) == second

  draw(tab, swing)
  third = kept(tab)
  for (button, work) in [("Undo", second), ("Undo", first), ("Redo", second)] {
    tab.click(button)
    expect kept(tab) == work and prompt(tab) == touch_up
  }

  draw(tab, swing)
  expect kept(tab) == third and third != second
  for _ in 0..3 { tab.click("Undo") }
  expect prompt(tab) == "Draw a wire in the air"
}

test "touching up changes neither the view, the sun nor the metal" {
  set_time_limit(120s)
  tab = touching_up_rod()
  for key in ["left", "shift+down", "s"] { tab.press(key) }
  expect notices(tab).any(text => text.contains("Choose Done")) and tab.is_visible("Sun 70° up")
  pick(tab, "Metal", "Verdigris")
  draw(tab, bulge)
  expect mark_at(tab, 442.0, 300.0) == :copper and tab.count(css(".tile small")) == 0
}

test "a stroke that would make the shadow too long says so" {
  set_time_limit(120s)
  tab = touching_up_rod()
  before = kept(tab)
  draw(tab, [(840.0, 560.0)] + List.filled_by(7, at => (F64(100 + at % 2 * 700), 620.0)))
  expect kept(tab) == before
  expect notices(tab) == ["Nothing changed, since that would make the shadow too long."]
}

test "a wire with no shadow has none to touch up" {
  tab = open_still()
  draw(tab, rod)
  pick(tab, "Just guess", "Wire 1")
  expect tab.is_visible("Redraw its shadow") and not tab.is_visible(touch_up)
}

test "a loose end stays loose until a stroke changes its wire's shadow" {
  set_time_limit(120s)
  tab = with_post(hand.far_shadow)
  pick(tab, "Wire 1", "Remove it")
  pick(tab, "Wire 2", touch_up)
  draw(tab, [(200.0, 700.0), (300.0, 700.0)])
  expect hand.is_loose_at(tab, 600.0, 300.0) and tab.has_text("Wire 2", "loose")
  draw(tab, hand.far_shadow)
  expect not hand.is_loose_at(tab, 600.0, 300.0) and not tab.has_text("Wire 2", "loose")
  expect depths(kept_wire(tab, 2))[0].is_near(1400.0, 20.0)
}

test "touching up a visited sculpture makes it mine, unless there's no room to shelve my own" {
  set_time_limit(120s)
  link = hand.link_from(with_post(hand.post_shadow))
  tab = open_still(browser: "friend")
  draw_wire(tab, hand.slant, hand.slant_shadow)
  mine = kept(tab)
  tab.visit(link)
  pick(tab, "Wire 1", touch_up)
  tab.set_storage_full(true)
  draw(tab, bulge)
  expect kept(tab) == mine and notices(tab).size == 1 and notices(tab)[0].contains("no room")

  tab.set_storage_full(false)
  for path in [bulge, swing] { draw(tab, path) }
  expect kept(tab).pieces.size == 2 and notices(tab).has("Wire 2 slid to stay hooked.")
  expect tab.stored_keys(:local).count(key => key.starts_with("shelf/")) == 1

  // My own has a wire 1 too, but it's another wire.
  for _ in 0..2 { tab.click("Undo") }
  expect kept(tab) == mine and prompt(tab) == "Drag to walk around it"
}

test "two tabs touch up one shadow, and a stroke that's overtaken is dropped" {
  set_time_limit(120s)
  (tab, other) = (touching_up_rod(), open_still())
  pick(other, "Wire 1", touch_up)
  hand.begin(tab, swing)
  draw(other, bulge)
  bent = kept(other)
  tab.pointer_up()
  expect kept(tab) == bent
  draw(tab, swing)
  expect [tab, other].all(
    it => has_dark_line_at(it, 710.0, 599.0) and has_dark_line_at(it, 816.0, 583.0)
  )
  pick(other, "Done", "Wire 1")
  other.click("Remove it")
  expect prompt(tab) == "Draw a wire in the air"
}

test "touching up begins and ends by keyboard" {
  tab = with_rod()
  tab.press_in("Wire 1", "enter")
  for key in ["down", "enter"] { tab.press(key) }
  expect prompt(tab) == touch_up and tab.is_focused("Done")
  tab.press("enter")
  expect prompt(tab) == "Walk around it, or draw another"
}

test "a wire in front doesn't hide the shadow that's being touched up" {
  tab = with_rod()
  draw_wire(tab, [(650.0, 520.0), (650.0, 600.0)], [(680.0, 690.0), (660.0, 690.0)])
  expect mark_at(tab, 650.0, 560.0) == :copper
  pick(tab, "Wire 1", touch_up)
  expect has_dark_line_at(tab, 650.0, 560.0)
}

// Wire 1 after this stroke, which has to leave it no guess.
fn touched_up(tab: BrowserTab, path: [hand.Pixel]) -> Wire {
  pick(tab, "Wire 1", touch_up)
  draw(tab, path)
  expect tab.texts(css(".tile small")) == []
  kept_wire(tab, 1)
}

const to_joint: List<hand.Pixel> = [(740.0, 556.0), (756.0, 540.0)]
const over_joint: List<hand.Pixel> = [(735.0, 557.0), (758.0, 547.0), (783.0, 550.0)]

test "a short stroke at a ring's joint changes its shadow only there, in one step" {
  set_time_limit(120s)
  (path, joint, length) =
    each((to_joint, (756.0, 540.0), 458.0), (over_joint, (758.0, 547.0), 452.0))
  tab = hand.with_ring()
  before = kept(tab)
  ring = touched_up(tab, path)
  (shadow, tip) = (ring.sketch.shadow, vec2(joint.0 - 640.0, joint.1 - 400.0))
  expect shadow.points.first() == tip and shadow.points.last() == tip
  expect shadow.length().is_near(length, 1.0)
  expect hand.depth_at(ring, (640.0, 410.0)).is_near(785.0, 2.0)
  tab.click("Undo")
  expect kept(tab) == before
}

test "a short stroke where a shadow runs beside itself changes just one strand" {
  set_time_limit(120s)
  tab = open_still()
  draw_wire(
    tab,
    [(500.0, 200.0), (700.0, 260.0), (520.0, 320.0)],
    [(628.0, 560.0), (792.0, 560.0), (612.0, 564.0)],
  )

  // It was 344 long, and the stroke's ends are 1 and 5 from the upper strand.
  shadow = touched_up(tab, [(650.0, 559.0), (685.0, 565.0)]).sketch.shadow
  expect shadow.points.has(vec2(152.0, 160.0)) and shadow.length().is_near(350.0, 1.0)
}

test "a short stroke still cuts off a spike" {
  set_time_limit(120s)
  tab = open_still()
  draw_wire(tab, rod, [
    (550.0, 560.0), (670.0, 560.0), (690.0, 660.0), (710.0, 560.0), (840.0, 560.0),
  ])
  level = touched_up(tab, [(660.0, 560.0), (720.0, 560.0)])
  expect level.sketch.shadow.length() == 290.0 and depths(level).all(is_about_887)
}

test "a long stroke still replaces the far side of a ring's shadow" {
  set_time_limit(120s)
  ring = touched_up(hand.with_ring(), [
    (800.0, 556.0), (842.0, 572.0), (713.0, 625.0), (627.0, 572.0), (690.0, 563.0),
  ])

  expect ring.sketch.shadow.length().is_near(468.0, 1.0)
  expect hand.depth_at(ring, (640.0, 410.0)).is_near(754.0, 2.0)
}

test "while the pen is down, the rings show where the stroke will join the shadow" {
  tab = open_still()
  draw_wire(tab, rod, [(550.0, 560.0), (840.0, 560.0), (840.0, 576.0), (550.0, 576.0)])
  pick(tab, "Wire 1", touch_up)
  hand.begin(tab, [(620.0, 560.0), (700.0, 571.0)])
  expect has_dark_line_at(tab, 700.0, 548.0) and not has_dark_line_at(tab, 700.0, 587.0)
}
