// The sculpture that's on show, and its earlier versions.
import storage
import extra/undo { History }
import ../rules/saved { Saved }
import ../rules/sculpture { Sculpture }
import ../rules/sketch { Sketch }

live kept =
  storage.slot("sculpture", Saved {}, from_text: Saved.read, on.outside_change: follow_other_tab())

pub var work = restored()
pub var history = History<Sculpture>.new()

// Adds a wire, in place of any that has the same number.
pub fn put(number: Int, drawn: Sketch) {
  var changed = @work
  changed.remove(number)
  changed.add(number, drawn)
  change_to(changed)
}

pub fn remove(number: Int) {
  var changed = @work
  changed.remove(number)
  change_to(changed)
}

fn change_to(take changed: Sculpture) {
  @history.record(@work)
  @work = changed
  save()
}

pub fn undo_change() {
  if @history.undo(edit @work) { save() }
}

pub fn redo_change() {
  if @history.redo(edit @work) { save() }
}

fn save() { @kept.set(Saved.of(@work)) }

fn restored() -> Sculpture {
  @kept.value.restore() else panic("it was checked when it was read")
}

// Undo would now erase the other tab's work.
fn follow_other_tab() {
  @history.clear()
  @work = restored()
}
