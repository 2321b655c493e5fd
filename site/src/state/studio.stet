// The sculpture that's on show, and its earlier versions.
import extra/undo { History }
import ../rules/draft
import ../rules/news
import ../rules/sculpture { Piece, Sculpture }
import ../rules/sketch { End, Sketch }
import ./notices
import ./reports { Cause }
import ./saving

// A sculpture from elsewhere. Looking at one leaves the sketcher's own as it is.
pub data Guest { title: Text, work: Sculpture }

// The sketcher's own sculpture at one step. `swaps` counts how often another has taken its place,
// by Start over or by a change to a guest, so it tells Undo and Redo when they cross one of those.
data Version { work: Sculpture, swaps: Int = 0 }

var version = Version { work: saving.restored() }
pub var guest: Guest? = none
var history = History<Version>.new()

pub live own = @version.work
pub live work = @guest?.work else @own
pub live can_undo = @guest is none and @history.can_undo()
pub live can_redo = @guest is none and @history.can_redo()

pub fn show(visitor: Guest) { @guest = visitor }
pub fn show_own() { @guest = none }

// Adds a wire, in place of any that has the same number. Returns false if that was refused, because
// the sketcher's own sculpture had to go on the shelf and couldn't.
pub fn put(number: Int, drawn: Sketch) -> Bool {
  var changed = @work
  changed.put(number, drawn)
  change_to(changed)
}

pub fn unhook(piece: Piece, end: End) {
  _ = put(piece.number, draft.unhooked(piece.wire.sketch, end, @work, piece.number))
}

pub fn open_ring(piece: Piece) { _ = put(piece.number, piece.wire.sketch.opened()) }

pub fn remove(number: Int) {
  var changed = @work
  changed.remove(number)
  _ = change_to(changed)
}

// Returns false if that was refused, as `put` does.
pub fn clear() -> Bool { replace_own(Sculpture(), :start_over) }

fn change_to(take changed: Sculpture) -> Bool {
  moves = news.of_correction(@work, changed)
  if @guest is none {
    make_own(Version { ..@version, work: changed })
    saving.save(@own)
  } else if not replace_own(changed, :change_to_guest) {
    return false
  }

  if moves is some(text) { notices.show(text, duration: 10s) }
  true
}

fn replace_own(take other: Sculpture, cause: Cause) -> Bool {
  claim if result { saving.swap returned true }

  // What gives way is the newest sculpture, even if this tab slept through the change that made it.
  saving.catch_up()
  if not saving.swap(@own, other, cause) { return false }
  make_own(Version { work: other, swaps: @version.swaps + 1 })
  true
}

fn make_own(take changed: Version) {
  @history.record(@version)
  @version = changed
  show_own()
}

pub fn undo_change() {
  var steps = copy @history, earlier = @version
  if steps.undo(edit earlier) { go_to(earlier, steps) }
}

pub fn redo_change() {
  var steps = copy @history, later = @version
  if steps.redo(edit later) { go_to(later, steps) }
}

// If this is refused, the history stays as it was too. It doesn't catch up with other tabs first,
// since following one would drop the very step that it's taking.
fn go_to(take other: Version, take steps: History<Version>) {
  claim before saving.save(_) { other.swaps == old @version.swaps }

  if other.swaps == @version.swaps {
    saving.save(other.work)
  } else if not saving.swap(@own, other.work, :undo_or_redo) {
    return
  }

  @history = steps
  @version = other
}

// Shows what another tab has saved. Undo would now erase that tab's work, so its steps go.
pub fn follow(take theirs: Sculpture) {
  @history.clear()
  @version = Version { work: theirs }
}
