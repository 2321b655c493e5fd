// What the page tests draw with, and how they read the picture. Positions are in pixels of a window
// that's 1280 by 800, where the horizon is at 246.
import test_tabs { BrowserTab, css, open_blank_tab }
import vectors { vec2 }
import ./rules/frame { Frame }
import ./rules/saved { Saved }
import ./rules/sculpture { Sculpture }
import ./rules/shelved { Shelved }
import ./rules/space { Point }
import ./rules/wire { Wire }

pub type Pixel = (F64, F64)

// The rays slant down to the right, so this shadow lies under all of this wire.
pub const rod: List<Pixel> = [(440.0, 300.0), (760.0, 300.0)]
pub const rod_shadow: List<Pixel> = [(550.0, 560.0), (840.0, 560.0)]
pub const half_shadow: List<Pixel> = [(550.0, 560.0), (677.0, 560.0)]

// This shadow puts the rod about 801 deep, where its usual one puts it about 887 deep.
pub const near_shadow: List<Pixel> = [(563.0, 590.0), (847.0, 590.0)]

// This hooks onto the rod. Its first shadow agrees with that, and its second is far behind.
pub const post: List<Pixel> = [(600.0, 300.0), (600.0, 180.0)]
pub const post_shadow: List<Pixel> = [(694.0, 560.0), (727.0, 547.0)]
pub const far_shadow: List<Pixel> = [(656.0, 454.0), (692.0, 446.0)]

// Both ends of this hook onto the rod.
pub const arch: List<Pixel> = [(700.0, 300.0), (600.0, 180.0), (500.0, 300.0)]

// These were worked out apart from the page, for a rod from (-150, 300, -200) to (150, 300, 200).
// So were the pixels where the tests expect to find that rod from other sides, and its shadow.
pub const slant: List<Pixel> = [(459.0, 344.0), (754.0, 308.0)]
pub const slant_shadow: List<Pixel> = [(591.0, 656.0), (817.0, 516.0)]

// This closes into a ring, though its shadow stops 15 short of its own start.
pub const diamond: List<Pixel> = [
  (640.0, 190.0), (760.0, 300.0), (640.0, 410.0), (520.0, 300.0), (633.0, 196.0),
]

pub const diamond_shadow: List<Pixel> = [
  (756.0, 540.0), (842.0, 572.0), (713.0, 611.0), (627.0, 572.0), (761.0, 554.0),
]

// The page makes no moves of its own in this tab, so the picture can be read at once.
pub fn open_still(address: Str = "/", browser: Str = "tab") -> BrowserTab {
  tab = open_blank_tab(browser: browser)
  tab.set_reduced_motion(true)
  tab.visit(address)
  tab
}

pub fn stage() -> Text { css("#stage") }

// Presses at the first pixel and drags through the rest, without letting go.
pub fn begin(tab: BrowserTab, path: [Pixel]) {
  for at, (x, y) in path {
    tab.point_at(stage(), x, y)
    if at == 0 { tab.pointer_down() }
  }
}

pub fn draw(tab: BrowserTab, path: [Pixel]) {
  begin(tab, path)
  tab.pointer_up()
}

// The path is in units of the picture, from the window's middle.
pub fn stroke_by_finger(tab: BrowserTab, size: Frame, path: [Point]) {
  for at, pixel in path.map(point => size.pixel_at(point)) {
    if at == 0 {
      tab.finger_down(stage(), pixel.x, pixel.y)
    } else {
      tab.finger_move(stage(), pixel.x, pixel.y)
    }
  }

  tab.finger_up()
}

pub fn draw_wire(tab: BrowserTab, line: [Pixel], shadow: [Pixel]) {
  draw(tab, line)
  draw(tab, shadow)
}

pub fn draw_guess(tab: BrowserTab, line: [Pixel]) {
  draw(tab, line)
  tab.click("Just guess")
}

// Picks up the pencil, and draws a short level wire that's clear of the rod.
pub fn add_guess(tab: BrowserTab, y: F64) {
  tab.click("Draw")
  draw_guess(tab, [(200.0, y), (300.0, y)])
}

pub fn with_rod() -> BrowserTab {
  tab = open_still()
  draw_wire(tab, rod, rod_shadow)
  tab
}

pub fn with_ring() -> BrowserTab {
  tab = open_still()
  draw_wire(tab, diamond, diamond_shadow)
  tab
}

pub fn with_post(shadow: [Pixel]) -> BrowserTab {
  tab = with_rod()
  draw_wire(tab, post, shadow)
  tab
}

pub fn pick(tab: BrowserTab, menu: Str, item: Str) {
  tab.click(menu)
  tab.click(item)
}

pub fn link_from(tab: BrowserTab) -> Text {
  pick(tab, "Share", "Copy a link")
  copied = tab.copied() else panic("a link was copied")
  "/#{copied.cut('#').1 else ""}"
}

pub fn prompt(tab: BrowserTab) -> Text { tab.texts(css(".prompt h2")).join("") }

pub fn notices(tab: BrowserTab) -> List<Text> { tab.texts(css(".toast span")) }

pub fn dismiss_notices(tab: BrowserTab) {
  while tab.count(css(".toast")) > 0 { tab.click(css(".toast:first-of-type button")) }
}

pub fn wire_count(tab: BrowserTab) -> Int? { tab.name_of(stage()).cut(' ').0.to_int() }

// The sculpture that the browser has saved.
pub fn kept(tab: BrowserTab) -> Sculpture {
  text = tab.stored(:local, "sculpture") else panic("it was saved")
  Saved.read(text)?.restore() else panic("it can be read")
}

pub fn kept_wire(tab: BrowserTab, number: Int) -> Wire {
  kept(tab).piece(number)?.wire.value else panic("there's such a wire")
}

// What each entry says, from the first to the last.
pub fn shelf_of(tab: BrowserTab) -> List<Text> {
  tab.click("My sculptures")
  entries = tab.texts(css(".shelf .entry"))
  tab.click("Close")
  entries
}

// `place` counts from 1.
pub fn visit_shelved(tab: BrowserTab, place: Int) {
  pick(tab, "My sculptures", css(".shelf li:nth-child({place}) .entry"))
}

// The shelf has to be open.
pub fn delete(tab: BrowserTab, place: Int, answer: Str) {
  tab.click(css(".shelf li:nth-child({place}) button:last-child"))
  tab.click(css("dialog.confirm button", text: answer))
}

// The sculptures that the browser has on the shelf, newest first.
pub fn on_shelf(tab: BrowserTab) -> List<Sculpture> {
  shelved.newest_first(tab.stored_keys(:local)).map(key => {
    text = tab.stored(:local, key) else panic("it's listed")
    Shelved.read(text)?.sculpture.restore() else panic("it can be read")
  })
}

// Leaves too little of Chromium's real quota for any sculpture. Unlike `set_storage_full`, this
// lets a text replace a longer one.
pub fn fill_storage(tab: BrowserTab) {
  used = tab.stored_keys(:local).sum(key => key.size + (tab.stored(:local, key)?.size else 0))
  tab.store(:local, "filler", "x".repeat(5 * 1024 * 1024 - used - 200))
}

// The y at which each wire's line starts, which tells the tests' sculptures apart.
pub fn rows(work: Sculpture) -> List<F64> {
  work.pieces.map(piece => piece.wire.sketch.point_at(:start).y + 400.0)
}

// How deep each of a wire's points is, from its own viewpoint.
pub fn depths(hung: Wire) -> List<F64> {
  hung.places.map(place => hung.sketch.from.to_local(place).z)
}

pub fn depth_at(hung: Wire, pixel: Pixel) -> F64 {
  at = hung.sketch.line.points.find(vec2(pixel.0 - 640.0, pixel.1 - 400.0)) else panic("it's drawn")
  depths(hung)[at]
}

pub type Mark = nothing | copper | green | guess | loose | flat_line | shadow | other

pub fn mark_at(tab: BrowserTab, x: F64, y: F64) -> Mark {
  color = tab.color_at(stage(), x, y)
  if color.a == 0 { return :nothing }
  if color.a < 250 {
    return if color.a > 90 and color.b > color.r + 15 { :shadow } else { :other }
  }

  if color.r > 240 and color.g > 240 and color.b > 240 { return :flat_line }
  if color.b > color.g + 100 and color.g > color.r + 50 { return :loose }
  if color.r > color.b and color.b > color.g + 40 { return :guess }
  if color.r > color.g + 25 and color.g > color.b { return :copper }
  if color.g > color.r + 25 { :green } else { :other }
}

// Whether the rod shows just where it was drawn.
pub fn shows_rod(tab: BrowserTab) -> Bool {
  [442.0, 758.0].all(x => mark_at(tab, x, 300.0) == :copper)
    and [432.0, 768.0].all(x => mark_at(tab, x, 300.0) == :nothing)
}

// Whether it's also the only wire, and has no guess.
pub fn shows_only_rod(tab: BrowserTab) -> Bool {
  wire_count(tab) == 1 and tab.count(css(".tile small")) == 0 and shows_rod(tab)
}

// A shadow that's being touched up has this color, and so do the marks that guide the pen.
pub fn has_dark_line_at(tab: BrowserTab, x: F64, y: F64) -> Bool {
  tab.color_at(stage(), x, y) == test_tabs.TestColor { r: 35, g: 42, b: 85, a: 255 }
}

// Whether the picture has the ring of a loose end around this pixel.
pub fn is_loose_at(tab: BrowserTab, x: F64, y: F64) -> Bool {
  [-11.0, 10.0].all(offset => mark_at(tab, x + offset, y) == :loose)
}

// A guess is dotted, so this looks along a short level stretch for one of its dots.
pub fn is_guess_near(tab: BrowserTab, x: F64, y: F64) -> Bool {
  [0.0, 3.0, 6.0, 9.0].any(offset => mark_at(tab, x + offset, y) == :guess)
}
