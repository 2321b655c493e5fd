// What the sketcher is told about saving and shelving their sculpture.
import ./notices
import ./shelf { Outcome }

// Why one sculpture took the place of another.
pub type Cause = start_over | change_to_guest | undo_or_redo

// Undo and Redo can cross one swap many times, so they only speak when that adds an entry.
pub fn swapped(cause: Cause, was_empty: Bool, is_added: Bool) {
  if was_empty or (cause == :undo_or_redo and not is_added) { return }
  notices.show(words_for(cause), duration: 10s)
}

table words_for(cause: Cause) -> Str {
  :start_over      => "You've started over. The one that you had is in My sculptures."
  :change_to_guest => "This is your sculpture now. The one that you had is in My sculptures."
  :undo_or_redo    => "The sculpture that you had is in My sculptures."
}

// This says nothing unless another tab's sculpture is now on the shelf.
pub fn unseen_shelved(theirs: Outcome) {
  if theirs is :nothing_to_keep | :no_room { return }
  notices.show(
    "Another tab had saved a different sculpture. That one is in My sculptures.",
    duration: 10s,
  )
}

pub fn swap_refused() {
  notices.show(
    "There's no room to keep your sculpture in My sculptures, so nothing was changed. "
      + "This browser's storage is full or turned off.",
    kind: :error,
    duration: 15s,
  )
}

pub fn save_held_back() {
  notices.show(
    "Your change wasn't saved. Another tab has saved a different sculpture, "
      + "and there's no room to keep that one in My sculptures.",
    kind: :error,
    duration: 15s,
  )
}

pub fn damaged() {
  notices.show(
    "The sculpture that this browser kept is damaged, and can't be opened.",
    kind: :error,
  )
}
