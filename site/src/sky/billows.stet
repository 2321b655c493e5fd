// The bumps on the sea of cloud. They're only for show, and the rules take the sea to be flat.
import random
import ../rules/space { mix }

const size = 512
const world_units_per_cell = 4.5

// Heights are kept in this many steps to a unit, so that they fit in the processor's cache.
const levels = 50_000.0

// A square of heights from about 0 to 1, which repeats in both directions.
pub type Billows { heights: List<u16> }

// Each layer is a crowd of domes, and the small ones ride on the large ones.
pub fn Billows.new() -> Billows {
  var rng = random.new(11)
  var heights = List.filled(size * size, 0.0)
  for (radius, weight) in [(58.0, 0.56), (24.0, 0.34), (10.0, 0.13), (4.5, 0.04)] {
    layer = domes(edit rng, radius)
    for at, height in layer { heights[at] += height * weight }
  }

  Billows { heights: heights.map(height => u16((height * levels).to_int_clamped(0, 65535))) }
}

fn domes(edit rng: random.Rng, widest: F64) -> List<F64> {
  var layer = List.filled(size * size, 0.0)
  count = (F64(size * size) / (widest * widest)).to_int_clamped(1, size * size)
  for _ in 0..count {
    (x, z, share) = (rng.below(size), rng.below(size), 0.5 + 0.5 * rng.float())
    radius = widest * share
    extent = radius.to_int_clamped(1, size)
    for down in -extent..=extent {
      for across in -extent..=extent {
        height = share * (1.0 - F64(across * across + down * down) / (radius * radius))
        at = cell(x + across, z + down)
        layer[at] = max(layer[at], height)
      }
    }
  }

  layer
}

fn cell(x: Int, z: Int) -> Int { (z & (size - 1)) * size + (x & (size - 1)) }

pub fn Billows.height_at(self, x: F64, z: F64) -> F64 {
  (u, v) = (x / world_units_per_cell, z / world_units_per_cell)
  (across, down) = (u - u.floor(), v - v.floor())
  column = u.floor().to_int_clamped(-1_000_000, 1_000_000)
  row = v.floor().to_int_clamped(-1_000_000, 1_000_000)
  near = mix(F64(@heights[cell(column, row)]), F64(@heights[cell(column + 1, row)]), across)
  far = mix(F64(@heights[cell(column, row + 1)]), F64(@heights[cell(column + 1, row + 1)]), across)
  mix(near, far, down) / levels
}
