// The sculpture that's on show, and its earlier versions.
import extra/undo { History }
import ../rules/sculpture { Sculpture }
import ../rules/sketch { Sketch }

pub var work = Sculpture()
pub var history = History<Sculpture>.new()

// Adds a wire, in place of any that has the same number.
pub fn put(number: Int, drawn: Sketch) {
  var changed = @work
  changed.remove(number)
  changed.add(number, drawn)
  change_to(changed)
}

pub fn remove(number: Int) {
  var changed = @work
  changed.remove(number)
  change_to(changed)
}

fn change_to(take changed: Sculpture) {
  @history.record(@work)
  @work = changed
}

pub fn undo_change() { @history.undo(edit @work) }
pub fn redo_change() { @history.redo(edit @work) }
