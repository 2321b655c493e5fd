// The sketcher's earlier sculptures. Nothing here runs as the page opens.
import json
import page
import widgets/dialog
import ../rules/saved { Saved }
import ../rules/sculpture { Sculpture }
import ../rules/shelved { Shelved }

// The newest is first.
pub fn keys() -> List<Text> { shelved.newest_first(Storage.keys(:local)) }

// Returns none if the entry is damaged.
pub fn read(key: Str) -> Shelved? { Shelved.read(try Storage.get(:local, key)) }

// Puts a sculpture on the shelf, unless it's empty or is there already. Returns false if the
// browser won't store it.
pub fn keep(work: Sculpture) -> Bool {
  claim if result {
    work.is_empty() or has returned true or Storage.set returned true
  }

  claim before Storage.set(_, _, text) {
    text is not none and not work.is_empty() and has returned false
  }

  if work.is_empty() { return true }
  entry = Shelved.of(work)
  if has(entry.sculpture) { return true }
  Storage.set(:local, shelved.new_key(keys(), page.uuid()), json.encode(entry))
}

// Asks first, and returns true if the entry has gone.
pub fn delete(key: Str, name: Str) -> Bool {
  is_sure = await dialog.confirm(
    "Delete {name}?",
    detail: "Undo won't put it back on the shelf.",
    accept: "Delete",
    decline: "Keep it",
    is_destructive: true,
  )

  is_sure and erase(key)
}

fn erase(key: Str) -> Bool { Storage.set(:local, key, none) }

pub fn has(wanted: Saved) -> Bool {
  keys().any(key => Storage.get(:local, key) is some(text) and shelved.holds(text, wanted))
}
