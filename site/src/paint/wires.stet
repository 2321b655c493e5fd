// Paints the sculpture, with nearer wire passing in front of further wire.
import browser
import vectors { vec2 }
import ../rules/scene { Scene }
import ../rules/sketch { End, Metal }
import ../rules/sun { Sun }
import ../rules/space { Point }
import ../rules/viewpoint { Viewpoint }
import ../rules/wire { Wire }
import ./ink { Pen }
import ./stretch { Dot, Stretch, points_of, stretches }

const thickness = 7.5

// A wire is sorted by depth in bits of this many links.
const links_per_bit = 3

// The glint of a bit runs on for this many links into the bits on each side.
const glint_overlap = 2

type Shape = bit(dots: List<Dot>, glint: List<Point>) | hook(Point)

data Part { shape: Shape, metal: Metal, scale: F64 }

pub fn paint(pen: Pen, shown: Scene) {
  var parts = List<Part>(), guesses = List<Stretch>()
  for piece in shown.pieces() {
    parts += hooks_of(piece.wire.value, shown.from)
    for run in stretches(shown.from, piece.wire.places, piece.wire.guesses) {
      if run.is_guess {
        guesses.push(run)
      } else {
        parts += bits_of(run.dots, piece.wire.sketch.metal)
      }
    }
  }

  parts.sort_by(part => part.scale)
  for part in parts {
    match part.shape {
      :bit(dots, glint) => paint_bit(pen, part, dots, glint, shown.light)
      :hook(point) => paint_hook(pen, part, point)
    }
  }

  // Guesses go on top, so that no other wire can hide the mark.
  for run in guesses { paint_guess(pen, run) }
}

fn bits_of(dots: [Dot], metal: Metal) -> List<Part> {
  var parts = List<Part>()
  for first in 0..dots.size - 1 by links_per_bit {
    end = min(first + links_per_bit + 1, dots.size)
    glint = points_of(dots[max(first - glint_overlap, 0)..min(end + glint_overlap, dots.size)])
    scale = (dots[first].scale + dots[end - 1].scale) / 2.0
    parts.push(Part { shape: :bit(dots[first..end], glint), metal, scale })
  }

  parts
}

// A hook counts as a little nearer than it is, so that it wraps over the wires that it joins.
fn hooks_of(hung: Wire, from: Viewpoint) -> List<Part> {
  var parts = List<Part>()
  for end in End.all {
    if hung.sketch.hook_at(end)?.number is not none
        and Dot.of(from, hung.place_at(end)) is some(dot) {
      parts.push(Part {
        shape: :hook(dot.point),
        metal: hung.sketch.metal,
        scale: dot.scale * 1.04,
      })
    }
  }

  parts
}

pub fn width_at(scale: F64) -> F64 { (thickness * scale).clamp(2.5, 22.0) }

fn paint_bit(pen: Pen, part: Part, dots: [Dot], glint: [Point], light: Sun) {
  (metal, width) = (part.metal, width_at(part.scale))

  // Wire that lies across the rays catches the most light.
  along = (dots[dots.size - 1].place - dots[0].place).normalize_or_zero()
  shine = 1.0 - along.dot(light.toward).powi(2)

  // The dark edge has square ends, so that it doesn't cut into the bits on each side.
  pen.line_cap = :butt
  ink.line(pen, points_of(dots), metal.shade(-24.0), width)
  pen.line_cap = :round
  ink.stroke_path(pen, metal.shade(shine * 12.0 - 8.0), width * 0.72)

  offset = vec2(-0.1, -0.14) * width
  ink.line(pen, glint.map(point => point + offset), metal.shade(shine * 24.0 + 8.0), width * 0.22)
}

fn paint_hook(pen: Pen, part: Part, point: Point) {
  width = width_at(part.scale)
  ink.ring(pen, point, width * 0.85, part.metal.shade(-24.0), width * 0.6)
  ink.ring(pen, point, width * 0.85, part.metal.shade(14.0), width * 0.32)
}

fn paint_guess(pen: Pen, run: Stretch) {
  width = width_at(run.middle().scale)
  ink.dotted_line(pen, points_of(run.dots), "white", width + 2.0, width * 1.5 + 1.0)
  ink.dotted_line(pen, points_of(run.dots), ink.guess_color, width - 0.5, width * 1.5 + 1.0)
}

// Only the longest guess gets a tag, so that tags don't hide the sculpture.
pub fn tag_guess(pen: Pen, shown: Scene) {
  runs =
    shown.pieces().flat_map(piece => stretches(shown.from, piece.wire.places, piece.wire.guesses))
  longest = runs.filter(run => run.is_guess).max_by(run => run.dots.size) else return
  point = longest.middle().point
  aside = point + vec2(30.0, -44.0)
  ink.line(pen, [point, aside], ink.guess_color, 1.0)
  ink.tag(pen, aside, "guess", ink.guess_color)
}
