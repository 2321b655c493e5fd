// The sketcher's earlier sculptures. Nothing here runs as the page opens.
import json
import page
import ../rules/saved { Saved }
import ../rules/sculpture { Sculpture }
import ../rules/shelved { Shelved }

// The newest is first.
pub fn keys() -> List<Text> { shelved.newest_first(Storage.keys(:local)) }

// Returns none if the entry is damaged.
pub fn read(key: Str) -> Shelved? { Shelved.read(try Storage.get(:local, key)) }

// Returns true once the sculpture is on the shelf, and false if the browser won't store it.
pub fn keep(work: Sculpture) -> Bool {
  entry = Shelved.of(work)
  if has(entry.sculpture) { return true }
  Storage.set(:local, shelved.new_key(keys(), page.uuid()), json.encode(entry))
}

fn has(wanted: Saved) -> Bool {
  keys().any(key => Storage.get(:local, key) is some(text) and shelved.holds(text, wanted))
}
