// Keeps the sketcher's sculpture in the browser, where every tab shares it. This is where none gets
// lost: only `save` and `swap` write, and each first shelves what would otherwise be gone.
import storage
import ../rules/saved { Saved }
import ../rules/sculpture { Sculpture }
import ./own
import ./reports { Cause }
import ./shelf { Outcome }

const own_key = "sculpture"

// How this tab's latest save went. It failed if the browser refused it, and was held back if it
// would have erased a sculpture that the tab hasn't shown. Either way, the tab has the only copy.
type Status = saved | failed | held_back

live kept =
  storage.slot(own_key, Saved {}, from_text: Saved.read, on.outside_change: follow_other_tab())

var status = Status.saved

// What the browser was keeping when this tab last showed that, or saved.
var seen = @kept.value

pub fn restored() -> Sculpture {
  @kept.value.restore() else panic("it was checked when it was read")
}

// Saves a change to the sketcher's sculpture. The change stays on show whatever happens, so with
// no room on the shelf, only the save is held back.
pub fn save(mine: Sculpture) {
  claim before write(_) { has_spared_unseen() }

  theirs = shelve_unseen()
  if theirs == :no_room {
    @status = :held_back
    return reports.save_held_back()
  }

  reports.unseen_shelved(theirs)
  write(mine)
}

// Saves another sculpture in place of the sketcher's, once that's on the shelf. Showing the other
// would lose this one, so with no room the whole swap is refused, and this returns false.
pub fn swap(going: Sculpture, coming: Sculpture, cause: Cause) -> Bool {
  claim before write(_) { has_spared_unseen() and has_shelved(going) }
  claim if result { has_spared_unseen() and has_shelved(going) }

  theirs = shelve_unseen()
  mine = if theirs == :no_room { theirs } else { shelf.keep(going) }
  if mine == :no_room {
    reports.unseen_shelved(theirs)
    reports.swap_refused()
    return false
  }

  // Another tab may have saved the very sculpture that's going, so either entry may be its own.
  is_added = [theirs, mine].has(:added(Saved.of(going)))
  reports.swapped(cause, going.is_empty(), is_added)
  reports.unseen_shelved(theirs)
  write(coming)
  true
}

spec fn has_spared_unseen() -> Bool {
  any shelve_unseen() returned outcome { outcome != :no_room }
}

spec fn has_shelved(work: Sculpture) -> Bool {
  last shelf.keep(work) returned outcome and outcome != :no_room
}

fn write(work: Sculpture) {
  mine = Saved.of(work)
  @kept.set(mine)
  @status = if @kept.has_failed { :failed } else { :saved }
  if @status == :saved { @seen = mine }
}

// A tab doesn't follow the others while it's asleep or has a change that isn't saved, so the
// browser may be keeping a sculpture that it has never shown.
fn unseen() -> Saved? {
  found = try Saved.read(try Storage.get(:local, own_key))
  if found == @seen or found.wires.is_empty() { none } else { found }
}

fn shelve_unseen() -> Outcome {
  claim unseen returned none or shelf.keep_saved returned result

  shelf.keep_saved(unseen() else return :nothing_to_keep)
}

// Saves again if the latest save didn't go through, now that there may be room.
pub fn retry(mine: Sculpture) {
  match @status {
    :saved => {}
    :held_back => save(mine)

    // If another tab has saved since, this change is the older of the two.
    :failed => if unseen() is none { save(mine) }
  }
}

// Follows any change by another tab that this one slept through.
pub fn catch_up() { @kept.read_again() }

fn follow_other_tab() {
  if @status != :saved { return }
  own.follow(restored())
  @seen = @kept.value
}

task report_damage {
  if @kept.is_unreadable { reports.damaged() }
}
