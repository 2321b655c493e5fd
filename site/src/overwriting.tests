// A tab that saves while the browser keeps a sculpture that it has never shown.
import test_tabs
import ./hand { add_guess, kept, notices, on_shelf, open_still, rows, with_rod }

with test_tabs

const shelved_notice = "Another tab had saved a different sculpture. That one is in My sculptures."

test "a tab whose save failed shelves what another tab has drawn since, and says so" {
  set_time_limit(120s)
  is_undo = each(false, true)
  (tab, other) = (with_rod(), open_still())
  tab.set_storage_full(true)
  add_guess(tab, 200.0)
  tab.set_storage_full(false)
  for y in [150.0, 250.0] { add_guess(other, y) }
  if is_undo { tab.press("ctrl+z") } else { add_guess(tab, 100.0) }
  expect on_shelf(tab).map(rows) == [[300.0, 150.0, 250.0]]
  expect notices(tab) == [shelved_notice]
  tab.reload()
  expect rows(kept(tab)) == if is_undo { [300.0] } else { [300.0, 200.0, 100.0] }
  expect hand.shelf_of(tab) == ["3 wires"]
}
