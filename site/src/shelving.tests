import json
import math { tau }
import test_tabs { BrowserTab, css }
import vectors { vec2 }
import ./changes { Change, Source }
import ./hand {
  add_guess, delete, dismiss_notices, kept, kept_wire, mark_at, notices, on_shelf, open_still, pick,
  prompt, rows, shelf_of, shows_only_rod, visit_shelved, wire_count, with_rod,
}
import ./rules/sculpture { Sculpture }
import ./rules/shelved { Shelved }
import ./rules/sketch { Sketch }
import ./rules/stroke { Stroke }

with test_tabs

test "after drawing on an example and reloading, my sculpture is on the shelf" {
  set_time_limit(120s)
  tab = with_rod()
  pick(tab, "Examples", "A balloon")
  add_guess(tab, 200.0)
  tab.reload()
  expect wire_count(tab) == 5
  expect shelf_of(tab) == ["1 wire"]
  visit_shelved(tab, 1)
  tab.click("As drawn")
  expect shows_only_rod(tab)
  tab.click("Back to mine")
  expect wire_count(tab) == 5
}

test "changing an example shelves mine, but not just looking, and not if mine is empty" {
  set_time_limit(120s)
  tab = with_rod()
  pick(tab, "Examples", "A knot")
  expect shelf_of(tab) == []
  expect tab.has_text(css(".prompt"), "If you change it, yours goes to My sculptures.")
  pick(tab, "Wire 1", "Remove it")
  expect tab.has_text(css(".toast"), "The one that you had is in My sculptures.")
  tab.reload()
  expect wire_count(tab) == 0 and shelf_of(tab) == ["1 wire"]

  pick(tab, "Examples", "A knot")
  add_guess(tab, 200.0)
  expect wire_count(tab) == 2 and shelf_of(tab) == ["1 wire"] and tab.count(css(".toast")) == 0
  visit_shelved(tab, 1)
  expect shows_only_rod(tab)
}

test "changing a shelved sculpture makes it mine, and leaves its copy as it was" {
  set_time_limit(120s)
  tab = with_rod()
  pick(tab, "More", "Start over")
  expect tab.has_text(css(".toast"), "The one that you had is in My sculptures.")
  for y in [200.0, 250.0] { add_guess(tab, y) }
  visit_shelved(tab, 1)
  for y in [200.0, 250.0] { add_guess(tab, y) }
  for button in ["Undo", "Undo", "Undo", "Redo", "Redo", "Redo"] { tab.click(button) }
  tab.reload()

  // The third Undo shelved the rod with its first guess.
  expect wire_count(tab) == 3
  expect on_shelf(tab).map(rows) == [[300.0, 200.0], [200.0, 250.0], [300.0]]
  visit_shelved(tab, 3)
  expect shows_only_rod(tab)
}

// The first version that had a shelf wrote this, for a short rod with half of its shadow.
const old_entry = """
  \{"sculpture":\{"wires":[\{"eye":[0,380,-860],"heading":0,"tilt":0.19,"sun":[-1.9,1.22],
  "line":\{"x":-800,"y":-400,"moves":"mYCZgJmAmYCZgJmAmYCZgJmAmYCZgJmAmYCZgJmAmYA="},
  "shadow":\{"x":-360,"y":640,"moves":"mICYgJiAmICYgA=="},
  "metal":"copper","depth":880,"is_always_tethered":false}]},
  "picture":[\{"metal":"copper","bytes":"AH8QfyB/MH9Af09/X39vf39/j3+ff69/v3/Of95/7n/+fw=="}]}
  """

// All that a sketcher can do that puts another sculpture in the place of their own.
fn each_replacement() -> Change {
  if each(true, false) { return :start_over }
  :to_visited(
    each(Source.example, :link, :shelf),
    each(Change.add_wire(200.0), :remove_wire, :redraw_shadow),
  )
}

test "whatever replaces my sculpture, all of it is there after a reload" {
  set_time_limit(120s)
  replacement = each_replacement()
  tab = with_rod()
  tab.store(:local, "shelf/1-a", old_entry)
  mine = hand.link_from(tab)
  replacement.make(tab)
  tab.reload()
  expect not shows_only_rod(tab)
  expect shelf_of(tab) == ["1 wire", "1 wire"] and tab.stored(:local, "shelf/1-a") == old_entry
  visit_shelved(tab, 1)
  expect hand.link_from(tab) == mine
}

test "if there's no room to keep my sculpture, nothing replaces it, and the page says why" {
  set_time_limit(120s)
  replacement = each_replacement()
  tab = with_rod()
  tab.store(:local, "shelf/1-a", old_entry)
  tab.set_storage_full(true)
  replacement.make(tab)
  expect tab.texts(css(".toast")).any(text => text.contains("There's no room"))
  tab.press("escape")
  if replacement != :start_over { tab.click("Back to mine") }
  expect shows_only_rod(tab)
  tab.reload()
  expect shows_only_rod(tab) and shelf_of(tab) == ["1 wire"]
}

test "a visited ring stays closed, and stays a visitor, until there's room to shelve my own" {
  set_time_limit(120s)
  tab = with_rod()
  pick(tab, "Examples", "A knot")
  tab.set_storage_full(true)
  pick(tab, "Wire 1", "Open the ring")
  expect notices(tab).size == 1 and notices(tab)[0].starts_with("There's no room")
  expect prompt(tab) == "A knot" and rows(kept(tab)) == [300.0]

  // Only a ring has this choice.
  tab.set_storage_full(false)
  pick(tab, "Wire 1", "Open the ring")
  expect prompt(tab) != "A knot" and kept_wire(tab, 1).sketch.metal == :brass
  expect not kept_wire(tab, 1).sketch.is_ring and on_shelf(tab).map(rows) == [[300.0]]
}

test "redoing Start over shelves my sculpture once, even if I've deleted its spare copy" {
  set_time_limit(120s)
  tab = with_rod()
  pick(tab, "More", "Start over")
  tab.click("Undo")
  if each(true, false) {
    tab.click("My sculptures")
    delete(tab, 1, "Delete")
    tab.click("Close")
  }

  tab.click("Redo")
  tab.reload()
  expect wire_count(tab) == 0 and on_shelf(tab).map(rows) == [[300.0]]
}

test "undoing my first change to a link shelves it, and undoing a later one doesn't" {
  set_time_limit(120s)
  is_first = each(true, false)
  tab = open_still(hand.link_from(with_rod()), browser: "friend")
  add_guess(tab, 200.0)
  if not is_first { add_guess(tab, 150.0) }
  tab.click("Undo")
  tab.reload()
  expect (wire_count(tab), shelf_of(tab).join(", "))
    == if is_first { (0, "2 wires") } else { (2, "") }
}

// Deletes every spare copy, and dismisses the notices.
fn tidy_up(tab: BrowserTab) {
  for key in shelved.newest_first(tab.stored_keys(:local)) { tab.store(:local, key, none) }
  dismiss_notices(tab)
}

test "whatever replaced my sculpture, crossing that either way shelves what goes, or is refused" {
  set_time_limit(120s)
  replacement = each_replacement()
  tab = with_rod()
  tab.store(:local, "shelf/1-a", old_entry)
  before = kept(tab)
  replacement.make(tab)
  after = kept(tab)
  for (key, going, coming) in [("ctrl+z", after, before), ("ctrl+shift+z", before, after)] {
    tidy_up(tab)
    if not going.is_empty() {
      tab.set_storage_full(true)
      tab.press(key)
      expect notices(tab).any(text => text.contains("There's no room"))
      expect wire_count(tab) == going.pieces.size and kept(tab) == going
      tab.set_storage_full(false)
    }

    tab.press(key)
    spared = [going].filter(work => not work.is_empty())
    expect kept(tab) == coming and on_shelf(tab) == spared
    expect notices(tab).has("The sculpture that you had is in My sculptures.")
      == not spared.is_empty()
  }
}

test "no other Undo or Redo adds to the shelf, or says that it has" {
  set_time_limit(120s)
  tab = with_rod()
  pick(tab, "More", "Start over")
  add_guess(tab, 200.0)
  pick(tab, "Wire 1", "Remove it")
  tidy_up(tab)
  for button in ["Undo", "Undo", "Redo", "Redo"] { tab.click(button) }
  expect shelf_of(tab) == [] and notices(tab) == []

  // The rod that this Redo takes away is on the shelf already, so that needs no room.
  for button in ["Undo", "Undo", "Undo", "Redo", "Undo"] { tab.click(button) }
  dismiss_notices(tab)
  hand.fill_storage(tab)
  tab.click("Redo")
  expect wire_count(tab) == 0 and shelf_of(tab) == ["1 wire"] and notices(tab) == []
}

test "a sculpture is shelved once, for every tab, until I agree to delete it" {
  set_time_limit(120s)
  (tab, other) = (with_rod(), open_still())
  other.click("My sculptures")
  expect other.has_text(css(".shelf"), "The shelf is empty. When you start over")
  pick(tab, "More", "Start over")
  tab.click("Undo")
  pick(tab, "More", "Start over")
  expect shelf_of(tab) == ["1 wire"] and other.texts(css(".shelf .entry")) == ["1 wire"]

  tab.click("My sculptures")
  delete(tab, 1, "Keep it")
  expect [tab, other].all(it => it.texts(css(".shelf .entry")) == ["1 wire"])
  delete(tab, 1, "Delete")
  expect [tab, other].all(it => it.has_text(css(".shelf"), "The shelf is empty."))
  tab.reload()
  expect shelf_of(tab) == []
}

test "a yes to Delete can't take a sculpture that another tab shelved while it was asking" {
  set_time_limit(120s)
  (tab, other) = (with_rod(), open_still())
  pick(tab, "More", "Start over")
  pick(tab, "My sculptures", "Delete the sculpture of 1 wire")
  other.click("My sculptures")
  delete(other, 1, "Delete")
  other.click("Close")
  for y in [200.0, 250.0] { add_guess(other, y) }
  pick(other, "More", "Start over")
  tab.click(css("dialog.confirm button", text: "Delete"))
  expect tab.texts(css(".shelf .entry")) == ["2 wires"] and shelf_of(other) == ["2 wires"]
}

test "a line that was refused for lack of room waits while I make some" {
  set_time_limit(120s)
  tab = with_rod()
  pick(tab, "More", "Start over")
  for y in [200.0, 250.0] { add_guess(tab, y) }
  pick(tab, "Examples", "A balloon")
  tab.set_storage_full(true)
  add_guess(tab, 200.0)
  tab.click("My sculptures")
  expect tab.is_disabled("1 wire")
  delete(tab, 1, "Delete")
  tab.set_storage_full(false)
  pick(tab, "Close", "Just guess")
  expect wire_count(tab) == 5 and shelf_of(tab) == ["2 wires"]
}

test "an old entry has its picture and opens as it was, whatever is damaged around it" {
  set_time_limit(120s)
  tab = with_rod()
  tab.store(:local, "shelf/1-a", old_entry.first_bytes(200))
  tab.store(:local, "shelf/2-70f39368-5ab3-4181-83e6-1b332ec71f9b", old_entry)
  tab.store(:local, "shelf/3-c", old_entry.replace("[0,380,", "[0,-5,"))
  tab.reload()
  pick(tab, "More", "Start over")
  damaged = "This one is damaged, and can't be opened."
  expect shelf_of(tab) == ["1 wire", damaged, "1 wire", damaged]

  tab.click("My sculptures")
  delete(tab, 2, "Delete")
  expect tab.texts(css(".shelf .entry")) == ["1 wire", "1 wire", damaged]
  points = tab.attribute(css(".shelf li:nth-child(2) polyline"), "points") else ""
  expect points.starts_with("0,127 16,127 ") and points.ends_with(" 254,127")
  tab.click(css(".shelf li:nth-child(2) .entry"))
  expect prompt(tab) == "From your shelf" and tab.texts(css(".tile small")) == ["50% guess"]
  expect mark_at(tab, 442.0, 300.0) == :copper and mark_at(tab, 550.0, 300.0) == :nothing
}

test "the shelf works by keyboard" {
  set_time_limit(120s)
  tab = with_rod()
  pick(tab, "More", "Start over")
  for y in [200.0, 250.0] { add_guess(tab, y) }
  pick(tab, "More", "Start over")
  tab.press_in("My sculptures", "enter")
  for key in ["tab", "tab", "enter", "escape"] { tab.press(key) }
  expect tab.texts(css(".shelf .entry")) == ["2 wires", "1 wire"]
  for key in ["enter", "tab", "enter"] { tab.press(key) }
  expect tab.texts(css(".shelf .entry")) == ["1 wire"] and tab.is_focused("Close")
  for key in ["tab", "enter"] { tab.press(key) }
  expect shows_only_rod(tab) and tab.is_focused("My sculptures")
}

test "a long shelf fits a phone, and its oldest entry can be reached" {
  set_time_limit(120s)
  tab = open_still()
  tab.resize(320, 600)
  for count in 1..=12 { tab.store(:local, "shelf/{count}-a", old_entry) }
  tab.tap("My sculptures")
  for box in tab.bounding_boxes(css(".shelf, .shelf button")) {
    expect box.x >= 0.0 and box.x + box.width <= 320.0
  }

  tab.tap(css(".shelf li:nth-child(12) .entry"))
  expect prompt(tab) == "From your shelf" and wire_count(tab) == 1
}

// It has 60 copies of a coil whose line and shadow are as long as they can be.
fn largest_entry() -> Text {
  coil = List.filled_by(900, at => {
    angle = F64(at) / 100.0 * tau
    vec2(100.0 * angle.cos(), 100.0 * angle.sin() - F64(at) / 10.0)
  })

  var work = Sculpture()
  shadow = Stroke.through(coil.map(point => point + vec2(90.0, 260.0)))
  work.add(1, Sketch { line: Stroke.through(coil), shadow })
  var entry = Shelved.of(work)
  entry.sculpture.wires = List.filled(60, entry.sculpture.wires[0])
  entry.picture = List.filled(60, entry.picture[0])
  json.encode(entry)
}

// Matching all of these wires would take minutes, so this would run out of time.
test "a shelf that's full of the largest sculptures is listed, and doesn't weigh on the opening" {
  set_time_limit(120s)
  (tab, entry) = (with_rod(), largest_entry())
  tab.reload()
  bare = tab.memory()
  for count in 1..=12 { tab.store(:local, "shelf/{count}-a", entry) }
  tab.reload()
  expect shows_only_rod(tab) and tab.memory() < bare + entry.size
  pick(tab, "More", "Start over")
  expect shelf_of(tab).join(", ") == "1 wire" + ", 60 wires".repeat(12)
}
