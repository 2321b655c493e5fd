// Paints the sculpture, with nearer wire passing in front of further wire.
import browser
import vectors { vec2 }
import ../rules/scene { Scene }
import ../rules/sketch { Metal }
import ../rules/sun { Sun }
import ./ink { Pen }
import ./stretch { Dot, Stretch, points_of, stretches }

pub const thickness = 7.5

// A wire is sorted by depth in bits of this many links.
const links_per_bit = 3

// The dots from `first` to `last` of one of the solid stretches.
data Bit { stretch: Int, first: Int, last: Int, scale: F64 }

pub fn paint(pen: Pen, shown: Scene) {
  var solids = List<(Metal, Stretch)>()
  for piece in shown.work.pieces {
    for part in stretches(shown.from, piece.wire.places, piece.wire.guesses) {
      if part.is_guess {
        paint_guess(pen, part)
      } else {
        solids.push((piece.wire.sketch.metal, part))
      }
    }
  }

  var bits = List<Bit>()
  for index, (_, part) in solids {
    for first in 0..part.dots.size - 1 by links_per_bit {
      last = min(first + links_per_bit, part.dots.size - 1)
      scale = (part.dots[first].scale + part.dots[last].scale) / 2.0
      bits.push(Bit { stretch: index, first, last, scale })
    }
  }

  for bit in bits.sorted_by(it => it.scale) {
    (metal, part) = solids[bit.stretch]
    paint_bit(pen, bit, part.dots, metal, shown.light)
  }
}

pub fn width_at(scale: F64) -> F64 { (thickness * scale).clamp(2.5, 22.0) }

fn paint_bit(pen: Pen, bit: Bit, dots: [Dot], metal: Metal, light: Sun) {
  width = width_at(bit.scale)
  points = points_of(dots[bit.first..bit.last + 1])

  // Wire that lies across the rays catches the most light.
  along = (dots[bit.last].place - dots[bit.first].place).normalize_or_zero()
  shine = 1.0 - along.dot(light.toward).powi(2)

  // The dark edge has square ends, so that it doesn't cut into the bits on each side.
  pen.line_cap = :butt
  ink.line(pen, points, metal.shade(-24.0), width)
  pen.line_cap = :round
  ink.stroke_path(pen, metal.shade(shine * 12.0 - 8.0), width * 0.72)

  // The glint runs on into those bits, since the round ends have just covered part of theirs.
  glint = dots[max(bit.first - 2, 0)..min(bit.last + 3, dots.size)]
  offset = vec2(-0.1, -0.14) * width
  ink.line(pen, glint.map(dot => dot.point + offset), metal.shade(shine * 24.0 + 8.0), width * 0.22)
}

fn paint_guess(pen: Pen, part: Stretch) {
  width = width_at(part.middle().scale)
  ink.dotted_line(pen, points_of(part.dots), "white", width + 2.0, width * 1.5 + 1.0)
  ink.dotted_line(pen, points_of(part.dots), ink.guess_color, width - 0.5, width * 1.5 + 1.0)
}

// Only each wire's longest guess gets a tag, so that the tags don't hide the sculpture.
pub fn tag_guesses(pen: Pen, shown: Scene) {
  for piece in shown.work.pieces {
    parts = stretches(shown.from, piece.wire.places, piece.wire.guesses)
    longest = parts.filter(part => part.is_guess).max_by(part => part.dots.size) else continue
    point = longest.middle().point
    ink.line(pen, [point, point + vec2(24.0, -34.0)], ink.guess_color, 1.0)
    ink.tag(pen, point + vec2(24.0, -34.0), "guess", ink.guess_color)
  }
}
