// The sculpture that's on show, and its earlier versions.
import storage
import extra/undo { History }
import ../rules/draft
import ../rules/news
import ../rules/saved { Saved }
import ../rules/sculpture { Piece, Sculpture }
import ../rules/sketch { End, Sketch }
import ./notices
import ./shelf

const own_key = "sculpture"

const no_room = "There's no room to keep your sculpture in My sculptures, so nothing was changed. "
  + "This browser's storage is full or turned off."

// A sculpture from elsewhere. Looking at one leaves the sketcher's own as it is.
pub data Guest { title: Text, work: Sculpture }

live kept =
  storage.slot(own_key, Saved {}, from_text: Saved.read, on.outside_change: follow_other_tab())

pub var own = restored()
pub var guest: Guest? = none
var history = History<Sculpture>.new()

pub live work = @guest?.work else @own
pub live can_undo = @guest is none and @history.can_undo()
pub live can_redo = @guest is none and @history.can_redo()

pub fn show(visitor: Guest) { @guest = visitor }
pub fn show_own() { @guest = none }

// Adds a wire, in place of any that has the same number. Returns false if that was refused, because
// the sketcher's own sculpture had to go on the shelf and couldn't.
pub fn put(number: Int, drawn: Sketch) -> Bool {
  var changed = @work
  changed.put(number, drawn)
  change_to(changed)
}

pub fn unhook(piece: Piece, end: End) {
  _ = put(piece.number, draft.unhooked(piece.wire.sketch, end, @work, piece.number))
}

pub fn open_ring(piece: Piece) { _ = put(piece.number, piece.wire.sketch.opened()) }

pub fn remove(number: Int) {
  var changed = @work
  changed.remove(number)
  _ = change_to(changed)
}

// Returns false if that was refused, as `put` does.
pub fn clear() -> Bool { replace_own(Sculpture(), "You've started over.") }

fn change_to(take changed: Sculpture) -> Bool {
  moves = news.of_correction(@work, changed)
  if @guest is none {
    make_own(changed)
  } else if not replace_own(changed, "This is your sculpture now.") {
    return false
  }

  if moves is some(text) { notices.show(text, duration: 10s) }
  true
}

// The sketcher's sculpture only gives way to another once it's on the shelf.
fn replace_own(take other: Sculpture, reason: Str) -> Bool {
  // A tab that was asleep may not have heard of another's change.
  @kept.read_again()
  retry_failed_save()
  if not (shelf.keep(unseen() else Sculpture()) and shelf.keep(@own)) {
    notices.show(no_room, kind: :error, duration: 15s)
    return false
  }

  if not @own.is_empty() {
    notices.show("{reason} The one that you had is in My sculptures.", duration: 10s)
  }

  make_own(other)
  true
}

fn make_own(take changed: Sculpture) {
  @history.record(@own)
  @own = changed
  show_own()
  save()
}

pub fn undo_change() {
  if @history.undo(edit @own) { save() }
}

pub fn redo_change() {
  if @history.redo(edit @own) { save() }
}

fn save() { @kept.set(Saved.of(@own)) }

// Unlike `save`, this goes on failing if another tab has saved since.
pub fn retry_failed_save() {
  if not @kept.has_failed { return }
  mine = Saved.of(@own)
  @kept.change(it => it = copy mine)
}

// While a save is failing, this tab doesn't follow the others, so the browser may be keeping a
// sculpture that it has never shown.
fn unseen() -> Sculpture? {
  if not @kept.has_failed { return none }
  Saved.read(try Storage.get(:local, own_key))?.restore()
}

fn restored() -> Sculpture {
  @kept.value.restore() else panic("it was checked when it was read")
}

task report_damage {
  if @kept.is_unreadable {
    notices.show(
      "The sculpture that this browser kept is damaged, and can't be opened.",
      kind: :error,
    )
  }
}

// Undo would now erase the other tab's work.
fn follow_other_tab() {
  @history.clear()
  @own = restored()
}
