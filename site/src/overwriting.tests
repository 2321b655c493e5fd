// A tab that has fallen behind, because its save failed or it slept through another tab's. The
// browser may then be keeping a sculpture that the tab has never shown.
import json
import test_tabs { BrowserTab, css }
import vectors { vec2 }
import ./changes { Change }
import ./hand {
  add_guess, delete, dismiss_notices, kept, notices, on_shelf, open_still, pick, rows, shelf_of,
  shows_only_rod, wire_count, with_rod,
}
import ./rules/saved { Saved }
import ./rules/sculpture { Sculpture }
import ./rules/sketch { Sketch }
import ./rules/stroke { Stroke }

with test_tabs

const shelved_notice = "Another tab had saved a different sculpture. That one is in My sculptures."

// Adds a guess at 200 while the storage is full, and then makes room.
fn add_unsaved_guess(tab: BrowserTab) {
  tab.set_storage_full(true)
  add_guess(tab, 200.0)
  tab.set_storage_full(false)
}

test "a tab whose save failed shelves what another tab has drawn since, and says so" {
  set_time_limit(120s)
  is_undo = each(false, true)
  (tab, other) = (with_rod(), open_still())
  add_unsaved_guess(tab)
  for y in [150.0, 250.0] { add_guess(other, y) }
  if is_undo { tab.press("ctrl+z") } else { add_guess(tab, 100.0) }
  expect on_shelf(tab).map(rows) == [[300.0, 150.0, 250.0]]
  expect notices(tab) == [shelved_notice]
  tab.reload()
  expect rows(kept(tab)) == if is_undo { [300.0] } else { [300.0, 200.0, 100.0] }
  expect shelf_of(tab) == ["3 wires"]
}

// This is larger than anything that these tests save over it.
fn five_wires() -> Text {
  var work = Sculpture()
  line = Stroke.through([vec2(-300.0, -50.0), vec2(300.0, -50.0)])
  for number in 1..=5 { work.add(number, Sketch { line }) }
  json.encode(Saved.of(work))
}

const theirs = five_wires()

type Lapse = failed_save | asleep

// The tab has the rod and a guess, with a step to redo, and the browser has `theirs`.
fn left_behind(lapse: Lapse) -> BrowserTab {
  tab = with_rod()
  if lapse == :failed_save { tab.set_storage_full(true) }
  for y in [200.0, 250.0] { add_guess(tab, y) }
  tab.press("ctrl+z")
  tab.set_storage_full(false)
  tab.store(:local, "sculpture", theirs, is_heard: lapse != :asleep)
  tab
}

fn each_change() -> Change {
  each(
    Change.add_wire(100.0),
    :remove_wire,
    :undo,
    :redo,
    :start_over,
    :to_visited(:example, :remove_wire),
  )
}

test "however a tab fell behind, and whatever it saves, the sculpture that it missed is shelved" {
  set_time_limit(120s)
  (tab, change) = (left_behind(each(Lapse.failed_save, :asleep)), each_change())
  change.make(tab)
  expect on_shelf(tab).count(work => json.encode(Saved.of(work)) == theirs) == 1
  expect notices(tab).any(text => text.ends_with(" is in My sculptures."))
  expect kept(tab).pieces.size == wire_count(tab) and tab.stored(:local, "sculpture") != theirs
}

test "with no room to shelve the sculpture that a tab missed, it stays saved, and the tab says so" {
  set_time_limit(120s)
  (tab, change) = (left_behind(each(Lapse.failed_save, :asleep)), each_change())
  hand.fill_storage(tab)
  change.make(tab)
  expect tab.stored(:local, "sculpture") == theirs and on_shelf(tab) == []
  outcome = if change is :start_over | :to_visited(..) {
    "nothing was changed"
  } else {
    "wasn't saved"
  }

  expect notices(tab).size == 1 and notices(tab)[0].contains(outcome)
}

test "a change that was held back outlasts the other tab's next, and is saved once there's room" {
  set_time_limit(120s)
  tab = with_rod()
  tab.store(:local, "shelf/1-a", "damaged")
  tab.store(:local, "sculpture", theirs, is_heard: false)
  add_unsaved_guess(tab)
  other = open_still()
  pick(other, "Wire 1", "Remove it")
  expect (wire_count(tab), wire_count(other)) == (2, 4)

  tab.click("My sculptures")
  delete(tab, 1, "Delete")
  expect tab.texts(css(".shelf .entry")) == ["4 wires"]
  expect rows(kept(tab)) == [300.0, 200.0]

  // It follows the other tab again.
  add_guess(other, 150.0)
  expect wire_count(tab) == 3
}

test "nothing is shelved for a save that only failed, or for a change that the tab has shown" {
  set_time_limit(120s)
  (tab, other) = (with_rod(), open_still())
  add_guess(other, 150.0)
  add_unsaved_guess(tab)
  add_guess(tab, 100.0)
  add_guess(other, 250.0)
  expect rows(kept(tab)) == [300.0, 150.0, 200.0, 100.0, 250.0] and on_shelf(tab) == []
  expect notices(tab) == [] and notices(other) == []
}

test "a wire that there was no room to save is saved once Delete makes some" {
  set_time_limit(120s)
  tab = with_rod()
  pick(tab, "More", "Start over")
  add_unsaved_guess(tab)
  tab.click("My sculptures")
  delete(tab, 1, "Delete")
  tab.reload()
  expect wire_count(tab) == 1
}

test "a tab that missed another's change doesn't replace the newer sculpture without shelving it" {
  set_time_limit(120s)
  elsewhere = open_still(browser: "elsewhere")
  for y in [200.0, 250.0] { add_guess(elsewhere, y) }
  tab = with_rod()
  tab.store(:local, "sculpture", elsewhere.stored(:local, "sculpture"), is_heard: false)
  pick(tab, "More", "Start over")
  expect wire_count(tab) == 0 and shelf_of(tab) == ["2 wires"]
}

test "what goes on the shelf includes a wire that there was no room to save" {
  set_time_limit(120s)
  tab = with_rod()
  add_unsaved_guess(tab)
  pick(tab, "More", "Start over")
  expect wire_count(tab) == 0 and shelf_of(tab) == ["2 wires"]
}

test "after a save has failed, neither Delete nor Start over loses what another tab has saved" {
  set_time_limit(120s)
  (tab, other) = (with_rod(), open_still())
  tab.store(:local, "shelf/1-a", "damaged")
  add_unsaved_guess(tab)
  for y in [150.0, 250.0] { add_guess(other, y) }
  tab.click("My sculptures")
  delete(tab, 1, "Delete")
  tab.click("Close")
  expect (wire_count(tab), wire_count(other)) == (2, 3)
  pick(tab, "More", "Start over")
  expect wire_count(other) == 0 and shelf_of(other) == ["2 wires", "3 wires"]
}

test "changing an example shelves both the sculpture that a tab missed and its own, once each" {
  set_time_limit(120s)
  (tab, other) = (with_rod(), open_still())
  add_unsaved_guess(tab)
  for y in [150.0, 250.0] { add_guess(other, y) }
  pick(tab, "Examples", "A knot")
  pick(tab, "Wire 1", "Open the ring")
  expect notices(tab)
    == [shelved_notice, "This is your sculpture now. The one that you had is in My sculptures."]
  expect shelf_of(tab) == ["2 wires", "3 wires"]
  tab.click("Undo")
  expect wire_count(tab) == 2 and rows(kept(tab)) == [300.0, 200.0]
  expect shelf_of(tab) == ["1 wire", "2 wires", "3 wires"]
}

test "a tab that has fallen behind keeps its Undo steps, even back across Start over" {
  set_time_limit(120s)
  tab = with_rod()
  pick(tab, "More", "Start over")
  other = open_still()
  add_unsaved_guess(tab)
  for y in [150.0, 250.0] { add_guess(other, y) }
  tab.press("ctrl+z")
  expect wire_count(tab) == 0 and notices(tab).first() == shelved_notice
  expect shelf_of(tab) == ["2 wires", "1 wire"]

  dismiss_notices(tab)
  tab.press("ctrl+z")
  expect shows_only_rod(tab) and shows_only_rod(other)
  expect notices(tab) == [] and shelf_of(tab) == ["2 wires", "1 wire"]
}

test "if another tab saved the very sculpture that Undo takes away, it gets one entry and both notices" {
  set_time_limit(120s)
  (tab, other) = (with_rod(), open_still())
  pick(tab, "More", "Start over")
  tab.press("ctrl+z")
  tab.set_storage_full(true)
  for it in [tab, other] {
    pick(it, "Examples", "A knot")
    pick(it, "Wire 1", "Open the ring")
    tab.set_storage_full(false)
  }

  dismiss_notices(tab)
  tab.press("ctrl+z")
  expect notices(tab) == [shelved_notice, "The sculpture that you had is in My sculptures."]
  expect shelf_of(tab) == ["1 wire", "1 wire"] and rows(kept(tab)) == [300.0]
}
