// Tells the sketcher what a correction did to the other wires.
import ./sculpture { Sculpture }
import ./sketch { End, Hook }

// This is none if no end slid or came loose.
pub fn of_correction(before: Sculpture, after: Sculpture) -> Text? {
  slid = wires_where(before, after, (was, now) => not now.is_loose() and now.depth != was.depth)
  loose = wires_where(before, after, (was, now) => now.is_loose() and not was.is_loose())
  var sentences = List<Text>()
  if not slid.is_empty() { sentences.push("{name_all(slid)} slid to stay hooked.") }
  if not loose.is_empty() { sentences.push("{name_all(loose)} came loose.") }
  if sentences.is_empty() { none } else { sentences.join(" ") }
}

// The numbers of the wires that had this happen to a hook.
fn wires_where(before: Sculpture, after: Sculpture, happened: fn(Hook, Hook) -> Bool) -> List<Int> {
  after.pieces
    .filter(piece => {
      earlier = before.piece(piece.number)?.wire.sketch else return false
      End.all.any(end => {
        (some(was), some(now)) =
          (earlier.hook_at(end), piece.wire.sketch.hook_at(end)) else return false
        happened(was, now)
      })
    })
    .map(piece => piece.number)
}

fn name_all(numbers: [Int]) -> Text {
  (others, last) = (numbers[..numbers.size - 1], numbers[numbers.size - 1])
  if others.is_empty() { return "Wire {last}" }
  "Wires {others.map(number => "{number}").join(", ")} and {last}"
}
