// The sculpture that's on show, and its earlier versions.
import storage
import extra/undo { History }
import ../rules/draft
import ../rules/news
import ../rules/saved { Saved }
import ../rules/sculpture { Piece, Sculpture }
import ../rules/sketch { End, Sketch }
import ./notices
import ./shelf

const own_key = "sculpture"

const no_room = "There's no room to keep your sculpture in My sculptures, so nothing was changed. "
  + "This browser's storage is full or turned off."

const no_room_for_unseen = "Your change wasn't saved. Another tab has saved a different sculpture, "
  + "and there's no room to keep that one in My sculptures."

// A sculpture from elsewhere. Looking at one leaves the sketcher's own as it is.
pub data Guest { title: Text, work: Sculpture }

// The sketcher's own sculpture at one step. `swaps` counts how often another has taken its place,
// by Start over or by a change to a guest, so it tells Undo and Redo when they cross one of those.
data Version { work: Sculpture, swaps: Int = 0 }

live kept =
  storage.slot(own_key, Saved {}, from_text: Saved.read, on.outside_change: follow_other_tab())

var version = Version { work: restored() }
pub var guest: Guest? = none
var history = History<Version>.new()

// What the browser was keeping when this tab last showed that, or saved.
var seen = @kept.value

// Whether the latest save was called off, to spare a sculpture that this tab hasn't shown.
var is_held_back = false

pub live own = @version.work
pub live work = @guest?.work else @own
pub live can_undo = @guest is none and @history.can_undo()
pub live can_redo = @guest is none and @history.can_redo()

pub fn show(visitor: Guest) { @guest = visitor }
pub fn show_own() { @guest = none }

// Adds a wire, in place of any that has the same number. Returns false if that was refused, because
// the sketcher's own sculpture had to go on the shelf and couldn't.
pub fn put(number: Int, drawn: Sketch) -> Bool {
  var changed = @work
  changed.put(number, drawn)
  change_to(changed)
}

pub fn unhook(piece: Piece, end: End) {
  _ = put(piece.number, draft.unhooked(piece.wire.sketch, end, @work, piece.number))
}

pub fn open_ring(piece: Piece) { _ = put(piece.number, piece.wire.sketch.opened()) }

pub fn remove(number: Int) {
  var changed = @work
  changed.remove(number)
  _ = change_to(changed)
}

// Returns false if that was refused, as `put` does.
pub fn clear() -> Bool { replace_own(Sculpture(), "You've started over.") }

fn change_to(take changed: Sculpture) -> Bool {
  moves = news.of_correction(@work, changed)
  if @guest is none {
    make_own(Version { ..@version, work: changed })
  } else if not replace_own(changed, "This is your sculpture now.") {
    return false
  }

  if moves is some(text) { notices.show(text, duration: 10s) }
  true
}

fn replace_own(take other: Sculpture, reason: Str) -> Bool {
  claim if result { make_way returned true }

  // A tab that was asleep may not have heard of another's change.
  @kept.read_again()
  if not make_way() { return false }
  if not @own.is_empty() {
    notices.show("{reason} The one that you had is in My sculptures.", duration: 10s)
  }

  make_own(Version { work: other, swaps: @version.swaps + 1 })
  true
}

// The sketcher's sculpture only gives way to another once it's on the shelf.
fn make_way() -> Bool {
  claim if result { shelve_unseen returned true and shelf.keep returned true }

  if shelve_unseen() and shelf.keep(@own) { return true }
  notices.show(no_room, kind: :error, duration: 15s)
  false
}

fn make_own(take changed: Version) {
  @history.record(@version)
  @version = changed
  show_own()
  save()
}

pub fn undo_change() {
  var steps = copy @history, earlier = @version
  if steps.undo(edit earlier) { go_to(earlier, steps) }
}

pub fn redo_change() {
  var steps = copy @history, later = @version
  if steps.redo(edit later) { go_to(later, steps) }
}

// If this is refused, the history stays as it was too.
fn go_to(take other: Version, take steps: History<Version>) {
  claim before save() { other.swaps == old @version.swaps or make_way returned true }

  if other.swaps != @version.swaps {
    is_added = not @own.is_empty() and not shelf.has(Saved.of(@own))
    if not make_way() { return }
    if is_added {
      notices.show("The sculpture that you had is in My sculptures.", duration: 10s)
    }
  }

  @history = steps
  @version = other
  save()
}

fn save() {
  claim before write() { shelve_unseen returned true }

  @is_held_back = not shelve_unseen()
  if @is_held_back {
    notices.show(no_room_for_unseen, kind: :error, duration: 15s)
  } else {
    write()
  }
}

fn write() {
  mine = Saved.of(@own)
  @kept.set(mine)
  if not @kept.has_failed { @seen = mine }
}

// A change that failed before another tab saved is the older of the two, so that one isn't retried.
pub fn retry_failed_save() {
  if @is_held_back or (@kept.has_failed and unseen() is none) { save() }
}

// A tab doesn't follow the others while it's asleep or has a change that isn't saved, so the
// browser may be keeping a sculpture that it has never shown.
fn unseen() -> Saved? {
  found = try Saved.read(try Storage.get(:local, own_key))
  if found == @seen or found.wires.is_empty() { none } else { found }
}

// Returns false if there's such a sculpture, and no room for it on the shelf.
fn shelve_unseen() -> Bool {
  claim if result {
    unseen returned none or shelf.has returned true or shelf.keep returned true
  }

  other = unseen() else return true

  // Restoring it can take seconds, so this looks for a copy first.
  is_shelved =
    shelf.has(other) or shelf.keep(other.restore() else panic("it was checked when it was read"))
  if is_shelved {
    notices.show(
      "Another tab had saved a different sculpture. That one is in My sculptures.",
      duration: 10s,
    )
  }

  is_shelved
}

fn restored() -> Sculpture {
  @kept.value.restore() else panic("it was checked when it was read")
}

task report_damage {
  if @kept.is_unreadable {
    notices.show(
      "The sculpture that this browser kept is damaged, and can't be opened.",
      kind: :error,
    )
  }
}

fn follow_other_tab() {
  // This tab has the only copy of a change that isn't saved.
  if @is_held_back or @kept.has_failed { return }

  // Undo would now erase the other tab's work.
  @history.clear()
  @version = Version { work: restored() }
  @seen = @kept.value
}
