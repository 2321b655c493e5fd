// The sketcher's earlier sculptures. Nothing here runs as the page opens.
import json
import page
import widgets/dialog
import ../rules/saved { Saved }
import ../rules/sculpture { Sculpture }
import ../rules/shelved { Shelved }

// The newest is first.
pub fn keys() -> List<Text> { shelved.newest_first(Storage.keys(:local)) }

// Returns none if the entry is damaged.
pub fn read(key: Str) -> Shelved? { Shelved.read(try Storage.get(:local, key)) }

// What came of putting a sculpture on the shelf. An empty one is nothing to keep.
pub type Outcome = added(Saved) | already_there | nothing_to_keep | no_room

pub fn keep(work: Sculpture) -> Outcome {
  claim match result {
    :added(_) => Storage.set returned true
    :already_there => has returned true
    :nothing_to_keep => work.is_empty()
    :no_room => Storage.set returned false
  }

  claim before Storage.set(_, _, text) {
    text is not none and not work.is_empty() and has returned false
  }

  if work.is_empty() { return :nothing_to_keep }
  entry = Shelved.of(work)
  if has(entry.sculpture) { return :already_there }
  is_stored = Storage.set(:local, shelved.new_key(keys(), page.uuid()), json.encode(entry))
  if is_stored { :added(entry.sculpture) } else { :no_room }
}

// An entry's picture needs the wires matched, which can take seconds, so this looks for a copy
// first.
pub fn keep_saved(other: Saved) -> Outcome {
  claim has returned true or keep returned result

  if has(other) { return :already_there }
  keep(other.restore() else panic("it was checked when it was read"))
}

// Asks first, and returns true if the entry has gone.
pub fn delete(key: Str, name: Str) -> Bool {
  is_sure = await dialog.confirm(
    "Delete {name}?",
    detail: "Undo won't put it back on the shelf.",
    accept: "Delete",
    decline: "Keep it",
    is_destructive: true,
  )

  is_sure and erase(key)
}

fn erase(key: Str) -> Bool { Storage.set(:local, key, none) }

fn has(wanted: Saved) -> Bool {
  keys().any(key => Storage.get(:local, key) is some(text) and shelved.holds(text, wanted))
}
