import json
import test_tabs { BrowserTab, wait }
import vectors { vec2 }
import ./hand { mark_at, open_still }
import ./rules/saved { Saved }
import ./rules/sculpture { Sculpture }
import ./rules/sketch { Sketch }
import ./rules/space { Point }
import ./rules/stroke { Stroke }

with test_tabs

// These are at the edges of a laptop, of a very wide screen, and of a phone that's held upright.
const edges: List<Point> = [
  vec2(-630.0, 390.0), vec2(1400.0, 50.0), vec2(-290.0, -640.0), vec2(20.0, 640.0),
]

type Arrival = by_link | by_reload | by_resize | by_as_drawn

fn Arrival.show(self, tab: BrowserTab, work: Sculpture, width: Int, height: Int) {
  tab.resize(if self == :by_resize { 500 } else { width }, height)
  if self != :by_link { tab.store(:local, "sculpture", json.encode(Saved.of(work))) }
  match self {
    :by_link => tab.visit("/#wires={saved.to_code(work)}")
    :by_reload => tab.reload()
    :by_resize => tab.resize(width, height)
    :by_as_drawn => tab.click("As drawn")
  }

  wait(100ms)
}

// Looks inward from the window's edge, so it doesn't need to know the picture's scale.
fn has_guess_toward(tab: BrowserTab, middle: Point, direction: Point) -> Bool {
  edge = direction / direction.over(middle).max_abs_component()
  for percent in reverse 30..100 {
    pixel = middle + edge * (F64(percent) / 100.0)
    if mark_at(tab, pixel.x, pixel.y) == :guess { return true }
  }

  false
}

test "what's drawn at the edge of one window shows in any other, however it gets there" {
  set_time_limit(120s)
  arrival = each(Arrival.by_link, :by_reload, :by_resize, :by_as_drawn)
  (width, height) = each((390, 800), (900, 600))
  tab = open_still()
  for edge in edges {
    var work = Sculpture()
    work.add(1, Sketch { line: Stroke.through([edge * 0.9, edge]), likely_depth: 300.0 })
    arrival.show(tab, work, width, height)
    expect has_guess_toward(tab, vec2(F64(width), F64(height)) / 2.0, edge)
  }
}

test "a line that's waiting for its shadow stays in view when the window narrows" {
  tab = open_still()
  hand.draw(tab, [(60.0, 400.0), (260.0, 400.0)])
  tab.resize(700, 800)
  wait(100ms)
  expect mark_at(tab, 80.0, 400.0) == :flat_line
}

test "a narrow window has room to draw a wire's shadow again" {
  tab = open_still()
  hand.draw_wire(tab, hand.rod, [(100.0, 560.0), (840.0, 560.0)])
  tab.resize(700, 800)
  wait(100ms)

  // The rod would fit as it is, but its shadow needs a picture of three fifths the size.
  expect mark_at(tab, 230.0, 339.0) == :copper and mark_at(tab, 220.0, 339.0) == :nothing
}
