import test_tabs { BrowserTab, role }
import ./hand {
  draw, draw_guess, draw_wire, mark_at, open_still, pick, post, prompt, rod, rod_shadow, wire_count,
  with_rod,
}

with test_tabs

const asking_for_shadow = "Now draw its shadow on the clouds"

test "Redo brings back a line that Undo dropped before its shadow" {
  tab = open_still()
  draw(tab, rod)
  tab.click("Undo")
  expect mark_at(tab, 600.0, 300.0) == :nothing and tab.is_enabled("Redo")
  tab.click("Redo")
  expect mark_at(tab, 600.0, 300.0) == :flat_line and prompt(tab) == asking_for_shadow
  draw(tab, rod_shadow)
  expect mark_at(tab, 600.0, 300.0) == :copper and tab.is_disabled("Redo")
}

test "a hooked line comes back with its view and its sun, and is still hooked" {
  tab = with_rod()
  draw(tab, post)
  for key in ["escape", "left", "shift+down"] { tab.press(key) }
  expect tab.is_visible("Sun 62° up") and mark_at(tab, 758.0, 300.0) == :nothing
  expect tab.is_enabled("Redo")
  tab.click("Redo")
  expect tab.is_visible("Sun 70° up") and mark_at(tab, 758.0, 300.0) == :copper
  expect mark_at(tab, 600.0, 220.0) == :flat_line and prompt(tab) == asking_for_shadow
  tab.click("Just guess")
  expect wire_count(tab) == 2 and hand.kept_wire(tab, 2).sketch.hangs_on(1)
}

type Drop = by_undo | by_escape | by_button | during_its_shadow

fn Drop.apply(self, tab: BrowserTab) {
  match self {
    :by_undo => tab.click("Undo")
    :by_escape => tab.press("escape")
    :by_button => tab.click("Discard the wire")
    :during_its_shadow => {
      hand.begin(tab, hand.half_shadow)
      tab.press("ctrl+z")
      tab.pointer_up()
    }
  }
}

// None of this begins a line, or changes the sculpture that's on show.
fn potter_about(tab: BrowserTab) {
  for key in ["right", "up", "shift+left"] { tab.press(key) }
  pick(tab, "Metal", "Iron")
  draw(tab, [(200.0, 200.0), (205.0, 200.0)])
  tab.finger_down(hand.stage(), 300.0, 450.0)
  tab.finger_down(hand.stage(), 340.0, 600.0, finger: 2)
  tab.finger_move(hand.stage(), 400.0, 600.0, finger: 2)
  tab.finger_up(finger: 2)
  tab.finger_up()
  pick(tab, "Wire 1", "Redraw its shadow")
  tab.press("escape")
  tab.press("s")
}

test "however a line is dropped, Redo leads to the very wire that it would have been" {
  set_time_limit(120s)
  drop = each(Drop.by_undo, :by_escape, :by_button, :during_its_shadow)
  (steady, fickle) = (open_still(browser: "steady"), open_still(browser: "fickle"))
  for tab in [steady, fickle] {
    draw_wire(tab, rod, rod_shadow)
    tab.press("left")
    draw(tab, [(560.0, 300.0), (600.0, 180.0), (700.0, 300.0)])
    pick(tab, "Metal", "Brass")

    // The arrow keys would open that menu again, if it kept the focus.
    tab.press_in("Draw", "shift+down")
  }

  drop.apply(fickle)
  potter_about(fickle)
  expect fickle.is_enabled("Redo") and fickle.attribute("Stroll", "aria-pressed") == "true"
  fickle.click("Redo")
  drop.apply(fickle)
  fickle.press("ctrl+shift+z")
  for tab in [steady, fickle] {
    draw(tab, rod_shadow)
    draw_guess(tab, [(200.0, 200.0), (300.0, 200.0)])
  }

  kept = steady.stored(:local, "sculpture") else panic("it was saved")
  expect wire_count(steady) == 3 and kept.contains(`"start":{`) and kept.contains(`"end":{`)
  expect fickle.stored(:local, "sculpture") == kept
}

test "a line that's dropped on an example comes back, whatever another tab does to mine" {
  (tab, other) = (open_still(), open_still())
  pick(tab, "Examples", "A knot")
  tab.click("Draw")
  draw(tab, [(200.0, 200.0), (300.0, 200.0)])
  tab.press("escape")
  draw_wire(other, rod, rod_shadow)
  expect tab.is_enabled("Redo")
  tab.click("Redo")
  expect mark_at(tab, 250.0, 200.0) == :flat_line
}

type Ending = another_line | undo | removal | other_tab | example | link_to_itself | reload

test "Redo forgets a line once another is begun, or the sculpture on show changes" {
  set_time_limit(120s)
  ending =
    each(Ending.another_line, :undo, :removal, :other_tab, :example, :link_to_itself, :reload)
  tab = with_rod()
  draw(tab, post)
  tab.press("escape")
  expect tab.is_enabled("Redo")
  match ending {
    :another_line => {
      hand.begin(tab, [(200.0, 200.0), (300.0, 200.0)])
      tab.press("escape")
      tab.pointer_up()
    }
    :undo => for button in ["Undo", "Redo"] { tab.click(button) }
    :removal => pick(tab, "Wire 1", "Remove it")
    :other_tab => pick(open_still(), "Wire 1", "Remove it")
    :example => pick(tab, "Examples", "A knot")
    :link_to_itself => tab.visit(hand.link_from(tab))
    :reload => tab.reload()
  }

  expect tab.is_disabled("Redo") and prompt(tab) != asking_for_shadow
}

test "a second try at a shadow isn't a new line, so calling it off leaves nothing to redo" {
  tab = open_still()
  draw_wire(tab, rod, hand.half_shadow)
  tab.click("Try the shadow again")
  tab.press("escape")
  expect tab.is_disabled("Redo")
}

test "a wire's menu closes when Redo brings back a line, which is seen from where it was drawn" {
  set_time_limit(120s)
  tab = with_rod()
  for _ in 0..6 { tab.press("left") }
  draw(tab, post)
  tab.press("escape")
  tab.click("Wire 1")
  expect tab.count(role(:menu)) == 1
  tab.press("ctrl+shift+z")
  expect tab.count(role(:menu)) == 0 and prompt(tab) == asking_for_shadow
  expect mark_at(tab, 600.0, 220.0) == :flat_line and mark_at(tab, 442.0, 300.0) == :nothing
  tab.click("Just guess")
  expect wire_count(tab) == 2
}

test "every menu closes when a line comes back, and the keys go on working" {
  set_time_limit(120s)
  tab = with_rod()
  draw(tab, post)
  menus = test_tabs.css("[aria-haspopup]")
  expect tab.count(menus) == 5
  for menu in ["Wire 1", "Examples", "Share", "More", "Metal"] {
    tab.press("escape")
    expect prompt(tab) != asking_for_shadow
    tab.click(menu)
    expect tab.count(role(:menu)) == 1
    tab.press("ctrl+shift+z")
    expect tab.count(role(:menu)) == 0 and prompt(tab) == asking_for_shadow
  }
}
