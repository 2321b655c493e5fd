// The misses for a wire and a shadow that are given by how far across the rays each point is.
fn across(wire: [Int], shadow: [Int]) -> List<Misses> {
  wire.map(ray => shadow.map(other => F64((ray - other).abs()) * 1.5))
}

test "a wire that goes there and back follows its shadow there and back" {
  misses = across([0, 1, 2, 1, 0, 1], [0, 1, 2, 1, 0, 1])
  expect propose(misses, :finished).partners == [0, 1, 2, 3, 4, 5]
}

test "one tempting match far ahead doesn't cost the rest of the wire its matches" {
  misses = across([0, 9, 1, 2, 3], [0, 1, 2, 3, 9])
  expect propose(misses, :finished).partners == [0, none, 1, 2, 3]
}

test "a shadow that's just begun is matched to the wire's first coil" {
  misses = across([0, 1, 2, 1, 0, 1, 1, 2], [0, 1, 2])
  expect propose(misses, :under_way).partners == [0, 1, 2, none, none, none, none, none]
}

test "matches along one ray are spread evenly, and guesses are left alone" {
  misses = across([0, 0, 0, 0, 5], [0, 0, 0, 0, 0, 0, 0])
  expect even_out(misses, [0, 0, 0, 6, none]) == [0, 2, 4, 6, none]
}

test "matches that the rays decide aren't spread" {
  expect even_out(across([0, 1, 2, 6], [0, 1, 2, 3, 4, 5, 6]), [0, 1, 2, 6]) == [0, 1, 2, 6]
}

// Any point of this shadow fits any point of the wire, but as drawn, its ends miss by this much.
fn close_call(start: F64, end: F64) -> List<Misses> {
  var misses = List.filled(20, List.filled(20, 0.0))
  (misses[0][0], misses[19][19]) = (start, end)
  misses
}

fn is_backward(misses: [Misses], stage: Stage) -> Bool {
  runs_backward(misses, propose(misses, stage).cost, stage)
}

test "in a close call, a shadow is only turned around if its ends plainly fit better that way" {
  expect is_backward(close_call(0.3, 0.3), :finished)
  expect not is_backward(close_call(0.2, 0.2), :finished)
  expect is_backward(close_call(0.6, 0.0), :under_way)
  expect not is_backward(close_call(0.0, 0.9), :under_way)
}

test "a shadow that plainly fits better one way is read that way, wherever its ends are" {
  wire = [0, 2, 3, 4, 5, 6, 9]
  expect not is_backward(across(wire, [9, 2, 3, 4, 5, 6, 0]), :finished)
  expect is_backward(across(wire, [0, 6, 5, 4, 3, 2, 9]), :finished)
}

// What a matching costs, added up plainly. It's none if it breaks a rule or matches nothing.
fn plain_cost(misses: [Misses], partners: [Partner], stage: Stage) -> F64? {
  end = try partners.find_last_where(partner => partner is not none)
  var cost = 0.0
  var latest: Int? = none
  for at in 0..=end {
    index = partners[at] else {
      cost += stage.gap_cost
      continue
    }

    if misses[at][index] > 1.0 or index < (latest else 0) { return none }
    skipped = if latest is some(before) { max(index - before - 2, 0) } else { index }
    cost += misses[at][index].powi(2) - 4.0 + 0.15 * F64(skipped)
    latest = index
  }

  cost + 0.15 * F64(misses[0].size - 1 - (try latest))
}

test "no other matching is cheaper" (cells: [[u8; 6]; 4], stage: Stage) {
  misses = cells[..].map(row => row[..].map(cell => F64(cell % 8) * 0.4))
  var cheapest: F64? = none
  for code in 0..7 * 7 * 7 * 7 {
    digits = List.filled_by(4, at => code / 7.pow(at) % 7)
    cost =
      plain_cost(misses, digits.map(n => if n < 6 { some(n) } else { none }), stage) else continue
    cheapest = min(cost, cheapest else cost)
  }

  found = plain_cost(misses, propose(misses, stage).partners, stage)
  expect (found is none) == (cheapest is none)
  expect (found else 0.0).is_near(cheapest else 0.0, 1e-9)
}
