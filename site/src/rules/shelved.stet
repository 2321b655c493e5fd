// A sculpture as it's kept on the shelf. Each has a key of its own in the browser's storage, and is
// never written again, so neither damage to one nor a write from another tab can touch the rest.
import json { Json }
import ./miniature { Strand }
import ./saved { Saved }
import ./sculpture { Sculpture }

// The picture is saved too, so that listing the shelf doesn't have to match any wires.
pub data Shelved { sculpture: Saved, picture: List<Strand> }

pub Shelved is Json { is_saved = true }

pub fn Shelved.of(work: Sculpture) -> Shelved {
  Shelved { sculpture: Saved.of(work), picture: miniature.strands_of(work) }
}

// Returns none if the entry is damaged. An empty sculpture is never shelved, so that's damage too.
pub fn Shelved.read(text: Str) -> Shelved? {
  found = try json.try_decode<Shelved>(text)
  if found.sculpture.wires.is_empty() or not found.sculpture.can_restore() { none } else { found }
}

// This doesn't compare texts, since another version may write the same sculpture differently.
pub fn holds(text: Str, wanted: Saved) -> Bool {
  json.try_decode<Shelved>(text)?.sculpture == wanted
}

pub const key_prefix = "shelf/"

// A key has a count that gives the order, which a clock that's been put back wouldn't. It also has
// a unique part, so that it never comes to name another sculpture.
pub fn new_key(keys: [Text], unique: Str) -> Text {
  "{key_prefix}{(keys.map(count_in).max() else 0) + 1}-{unique}"
}

// The shelf's keys, out of all that the browser has.
pub fn newest_first(keys: [Text]) -> List<Text> {
  keys.filter(key => key.starts_with(key_prefix)).sorted_by(key => -count_in(key))
}

// A key whose count is damaged is taken for the oldest.
fn count_in(key: Str) -> Int {
  count = key.strip_prefix(key_prefix)?.cut('-').0.to_int() else return 0
  if u32.of(count) is none { 0 } else { count }
}
