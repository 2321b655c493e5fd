// A small picture of a sculpture, as it looks when it's opened.
import json { Json }
import vectors { vec2 }
import ./frame { Frame }
import ./sculpture { Sculpture }
import ./sketch { Metal }
import ./space { Point }

// The picture is a square of this size, so that a point takes two bytes. It's even, or a level wire
// across the middle would be rounded now up and now down.
pub const side = 254.0

// A point that's any closer to the one before it wouldn't show.
const shortest_step = 4.0

// An unbroken piece of wire. It has a byte across and then a byte down for each point.
pub data Strand is Json { metal: Metal, bytes: List<u8> }

pub fn Strand.points(self) -> List<Point> {
  List.filled_by(@bytes.size / 2, at => vec2(F64(@bytes[at * 2]), F64(@bytes[at * 2 + 1])))
}

pub fn strands_of(work: Sculpture) -> List<Strand> {
  runs = runs_in_view(work)
  (low, high) = space.bounds(runs.flat_map(run => run.points)) else return []
  (middle, scale) = (low.mix(high, 0.5), side / max((high - low).max_abs_component(), 1.0))
  runs.map(run => {
    fitted = run.points.map(point => (point - middle) * scale + vec2(side, side) / 2.0)
    Strand { metal: run.metal, bytes: thinned(fitted).flat_map(bytes_of) }
  })
}

data Run { metal: Metal, points: List<Point> = [] }

// An earlier wire may pass right by the eye, and then runs far beyond any window.
fn runs_in_view(work: Sculpture) -> List<Run> {
  latest = work.latest_sketch()

  // The extra unit keeps a point that's on the very edge from being rounded out.
  corner = Frame { width: 1280.0 }.showing(latest.line.points).corner() + vec2(1.0, 1.0)
  var runs = List<Run>()
  for piece in work.pieces {
    var is_unbroken = false
    for place in piece.wire.places {
      seen = latest.from.see(place)
      if seen is some(point) and point.x.abs() <= corner.x and point.y.abs() <= corner.y {
        if not is_unbroken { runs.push(Run { metal: piece.wire.sketch.metal }) }
        runs[runs.size - 1].points.push(point)
        is_unbroken = true
      } else {
        is_unbroken = false
      }
    }
  }

  runs
}

fn thinned(points: [Point]) -> List<Point> {
  var kept = List<Point>()
  for at, point in points {
    is_crowded = kept.last() is some(last) and (point - last).length() < shortest_step
    if not is_crowded or at == points.size - 1 { kept.push(point) }
  }

  kept
}

fn bytes_of(point: Point) -> List<u8> {
  [point.x, point.y].map(it => u8(it.round().to_int() else panic("it's in the square")))
}
