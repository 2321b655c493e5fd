// The rules for matching the points of a wire to the points of its shadow. A search proposes the
// matches, and `settle` has the last word, so the rules hold whatever the search does.

// By how much each point of the shadow misses one point of the wire. Up to 1 explains that point.
pub type Misses = List<F64>

// The index of the shadow's point that a point of the wire is matched to. A guess has none.
pub type Partner = Int?

pub fn explains(row: [F64], index: Int) -> Bool { 0 <= index < row.size and row[index] <= 1.0 }

pub spec fn never_doubles_back(partners: [Partner]) -> Bool {
  every later in 0..partners.size {
    every earlier in 0..later {
      if partners[earlier] is some(first) and partners[later] is some(second) { first <= second }
    }
  }
}

// Whether the point `at` could be matched to `index` without crossing another match.
pub spec fn is_in_turn(partners: [Partner], at: Int, index: Int) -> Bool {
  every other in 0..partners.size {
    if partners[other] is some(taken) {
      if other < at { taken <= index } else { index <= taken }
    }
  }
}

// Keeps the proposed matches that obey the rules, and then matches any other point that can be.
pub fn settle(misses: [Misses], proposed: [Partner]) -> List<Partner> {
  require proposed.size == misses.size
  claim result.size == misses.size
  claim never_doubles_back(result)
  claim are_explained(misses, result)
  claim every at in 0..result.size { is_last_resort(misses, result, at) }

  var partners = lawful_part(misses, proposed)
  for at in 0..misses.size {
    // The matches so far obey the rules, and each new one keeps to them.
    invariant never_doubles_back(partners) and are_explained(misses, partners)

    // A later match only narrows what's in turn, so one pass is enough.
    invariant every done in 0..at { is_last_resort(misses, partners, done) }

    if partners[at] is none { partners[at] = best_in_turn(misses[at], partners, at) }
  }

  partners
}

pub spec fn are_explained(misses: [Misses], partners: [Partner]) -> Bool {
  every at in 0..partners.size {
    if partners[at] is some(index) { at < misses.size and explains(misses[at], index) }
  }
}

// A point is only left as a guess if every match that explains it would have to double back.
pub spec fn is_last_resort(misses: [Misses], partners: [Partner], at: Int) -> Bool {
  require 0 <= at < partners.size, partners.size == misses.size

  if partners[at] is none {
    every index in 0..misses[at].size {
      not (explains(misses[at], index) and is_in_turn(partners, at, index))
    }
  } else {
    true
  }
}

fn lawful_part(misses: [Misses], proposed: [Partner]) -> List<Partner> {
  require proposed.size == misses.size
  claim result.size == misses.size
  claim never_doubles_back(result) and are_explained(misses, result)

  var partners = List<Partner>(), latest = 0
  for at, partner in proposed {
    invariant partners.size == at
    invariant is_in_turn(partners, at, latest)

    if partner is some(index) and index >= latest and explains(misses[at], index) {
      partners.push(index)
      latest = index
    } else {
      partners.push(none)
    }
  }

  partners
}

fn best_in_turn(row: [F64], partners: [Partner], at: Int) -> Partner {
  claim if result is some(index) { explains(row, index) and is_in_turn(partners, at, index) }
  claim if result is none {
    every index in 0..row.size {
      not (explains(row, index) and is_in_turn(partners, at, index))
    }
  }

  if row.is_empty() { return none }
  (first, last) = turn_of(partners, at, row.size)
  var best: Partner = none
  for index in first..=last {
    if explains(row, index) and row[index] <= row[best else index] { best = index }
  }

  best
}

// The first and the last of the shadow's points that are in turn for the point `at`.
fn turn_of(partners: [Partner], at: Int, shadow_size: Size) -> (Int, Int) {
  claim every index in 0..shadow_size {
    (result.0 <= index <= result.1) == is_in_turn(partners, at, index)
  }

  var first = 0, last = shadow_size - 1
  for other, partner in partners {
    taken = partner else continue
    if other < at { first = max(first, taken) } else { last = min(last, taken) }
  }

  (first, last)
}
