// Turns what's known of a wire's depths into a smooth curve. Each point only ever slides along its
// line of sight, so nothing here can change how the wire looks from where it was drawn.
import ./space { mix }
import ./span { Span }
import ./viewpoint { Depth }

// This is enough to take out a hand's tremor, and leaves a corner looking like one.
const smoothing_passes = 16

// The depths that a point may take, and the one that its shadow asks for, if it has a shadow.
pub data Clue { allowed: Span, best: F64? = none }

pub fn solve(clues: [Clue], likely_depth: F64) -> List<Depth> {
  claim result.size == clues.size
  claim every at in 0..clues.size { clues[at].allowed.has(result[at]) }

  var depths = bridged(clues, likely_depth)
  for _ in 0..smoothing_passes { depths = smoothed(depths, clues) }

  List.filled_by(clues.size, at => clues[at].allowed.closest(depths[at]))
}

// A guess runs straight between the known depths on its two sides. One that has a known depth on
// just one side stays level.
fn bridged(clues: [Clue], likely_depth: F64) -> List<F64> {
  claim result.size == clues.size

  var depths = List<F64>()
  for at, clue in clues {
    known = clue.best else continue
    (before, steps) = (depths.last() else known, at + 1 - depths.size)
    depths += List.filled_by(steps, step => mix(before, known, F64(step + 1) / F64(steps)))
  }

  depths + List.filled(clues.size - depths.size, depths.last() else likely_depth)
}

fn smoothed(depths: [F64], clues: [Clue]) -> List<F64> {
  List.filled_by(depths.size, at => {
    is_end = at == 0 or at == depths.size - 1
    average = if is_end { depths[at] } else { (depths[at - 1] + depths[at + 1]) / 2.0 }
    clues[at].allowed.closest(mix(depths[at], average, 0.5))
  })
}
