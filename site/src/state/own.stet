// The sketcher's own sculpture, and its Undo steps.
import extra/undo { History }
import ../rules/sculpture { Sculpture }
import ./reports { Cause }
import ./saving

// The sculpture at one step. `swaps` counts how often another has taken its place, by Start over or
// by a change to a guest, so it tells Undo and Redo when they cross one of those.
data Version { work: Sculpture, swaps: Int = 0 }

var version = Version { work: saving.restored() }
var history = History<Version>.new()

pub live work = @version.work
pub live can_undo = @history.can_undo()
pub live can_redo = @history.can_redo()

pub fn change_to(take changed: Sculpture) {
  saving.save(changed)
  add_step(Version { ..@version, work: changed })
}

// Puts another sculpture in its place. Returns false if that was refused, because this one had to
// go on the shelf and couldn't.
pub fn swap_for(take other: Sculpture, cause: Cause) -> Bool {
  claim if result { saving.swap returned true }

  // What gives way is the newest sculpture, even if this tab slept through the change that made it.
  saving.catch_up()
  if not saving.swap(@work, other, cause) { return false }
  add_step(Version { work: other, swaps: @version.swaps + 1 })
  true
}

fn add_step(take changed: Version) {
  @history.record(@version)
  @version = changed
}

pub fn undo_change() {
  var steps = copy @history, earlier = @version
  if steps.undo(edit earlier) { go_to(earlier, steps) }
}

pub fn redo_change() {
  var steps = copy @history, later = @version
  if steps.redo(edit later) { go_to(later, steps) }
}

// If this is refused, the history stays as it was too. It doesn't catch up with other tabs first,
// since following one would drop the very step that it's taking.
fn go_to(take other: Version, take steps: History<Version>) {
  claim before saving.save(_) { other.swaps == old @version.swaps }

  if other.swaps == @version.swaps {
    saving.save(other.work)
  } else if not saving.swap(@work, other.work, :undo_or_redo) {
    return
  }

  @history = steps
  @version = other
}

// Takes up what another tab has saved. Undo would now erase that tab's work, so the steps go.
pub fn follow(take theirs: Sculpture) {
  @history.clear()
  @version = Version { work: theirs }
}
