// The sculpture that's on show, and its earlier versions.
import storage
import extra/undo { History }
import widgets/toasts
import ../rules/saved { Saved }
import ../rules/sculpture { Sculpture }
import ../rules/sketch { Sketch }

// A sculpture from elsewhere. Looking at one leaves the sketcher's own as it is.
pub data Guest { title: Text, work: Sculpture }

live kept =
  storage.slot("sculpture", Saved {}, from_text: Saved.read, on.outside_change: follow_other_tab())

pub var own = restored()
pub var guest: Guest? = none
var history = History<Sculpture>.new()

pub live work = @guest?.work else @own
pub live can_undo = @guest is none and @history.can_undo()
pub live can_redo = @guest is none and @history.can_redo()

pub fn show(visitor: Guest) { @guest = visitor }
pub fn show_own() { @guest = none }

// Adds a wire, in place of any that has the same number.
pub fn put(number: Int, drawn: Sketch) {
  var changed = @work
  changed.put(number, drawn)
  change_to(changed)
}

pub fn remove(number: Int) {
  var changed = @work
  changed.remove(number)
  change_to(changed)
}

pub fn clear() { change_to(Sculpture()) }

fn change_to(take changed: Sculpture) {
  if @guest is not none and not @own.is_empty() {
    toasts.show("This is your sculpture now. Undo brings back the one that you had.", duration: 10s)
  }

  @history.record(@own)
  @own = changed
  show_own()
  save()
}

pub fn undo_change() {
  if @history.undo(edit @own) { save() }
}

pub fn redo_change() {
  if @history.redo(edit @own) { save() }
}

fn save() { @kept.set(Saved.of(@own)) }

fn restored() -> Sculpture {
  @kept.value.restore() else panic("it was checked when it was read")
}

task report_damage {
  if @kept.is_unreadable {
    toasts.show(
      "The sculpture that this browser kept is damaged, and can't be opened.",
      kind: :error,
    )
  }
}

// Undo would now erase the other tab's work.
fn follow_other_tab() {
  @history.clear()
  @own = restored()
}
