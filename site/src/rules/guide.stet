// What helps the sketcher draw a shadow: the rays that it has to reach, and how far it has got.
import vectors { vec2 }
import ./frame { Frame }
import ./lane { Lane, reach }
import ./matching { Partner }
import ./search
import ./sketch { Sketch, misses_of }
import ./space { Point }
import ./viewpoint { focal_length }

pub type Landmark = start | turn | end

// The shadow has to touch the lane of the line's point `at`.
pub data Stop { at: Int, landmark: Landmark }

pub data Guide {
  lanes: List<Lane?>,
  stops: List<Stop>,

  // Whether the shadow so far explains each point of the line.
  explained: List<Bool>,

  // The point of the line whose shadow is under the pen, and the stop to make for.
  tip: Int?,
  next: Stop,
}

pub fn Guide.new(drawn: Sketch) -> Guide {
  require drawn.line.size() >= 2

  lanes = drawn.lanes()
  misses = misses_of(lanes, drawn.shadow.points)
  forward = search.propose(misses, :under_way)
  is_backward = search.runs_backward(misses, forward.cost, :under_way)
  partners = if is_backward {
    search.propose(misses.reversed(), :under_way).partners.reversed()
  } else {
    forward.partners
  }

  stops = stops_of(drawn)
  explained = partners.map(partner => partner is not none)
  next = next_stop(stops, explained, is_backward)
  Guide { lanes, stops, explained, tip: tip_of(misses, partners), next }
}

// A hooked end has just one depth, so its lane is a single spot.
pub fn Guide.is_one_spot(self, stop: Stop) -> Bool {
  @lanes[stop.at] is some(path) and path.near.depth == path.far.depth
}

// A signpost keeps this many pixels from the window's sides and from the controls at its foot.
const margin: Point = vec2(70.0, 110.0)

// Where to label a stop. That's where its shadow would fall if the wire hung at a likely depth, or
// further up the ray if that's out of sight.
pub fn Guide.signpost(self, drawn: Sketch, stop: Stop, size: Frame) -> Point? {
  (path, point) = (try @lanes[stop.at], drawn.line.points[stop.at])
  depth = max(min(drawn.likely_depth, path.far.depth * 0.85), path.near.depth)
  likely = try drawn.from.see(drawn.light.shadow_of(drawn.from.place(point, depth)))
  corner = size.corner() - margin / size.scale()
  List
      .filled_by(40, step => likely.mix(path.far.shadow, F64(step) / 40.0))
      .first_where(it => it.x.abs() <= corner.x and it.y <= corner.y)
    else likely
}

fn tip_of(misses: [matching.Misses], partners: [Partner]) -> Int? {
  pen = misses[0].size - 1
  List
    .filled_by(partners.size, at => at)
    .filter(at => partners[at] is some(index) and index >= pen - 2)
    .min_by(at => misses[at][pen])
}

fn next_stop(stops: [Stop], explained: [Bool], is_backward: Bool) -> Stop {
  first = explained.find(true) else return stops[0]
  last = explained.find_last_where(it => it) else first
  if is_backward {
    stops.last_where(stop => stop.landmark == :turn and stop.at < first)
      else Stop { at: 0, landmark: :end }
  } else {
    stops.first_where(stop => stop.at > last) else stops[stops.size - 1]
  }
}

// A shadow turns wherever its wire turns back across the rays by more than a reach.
pub fn stops_of(drawn: Sketch) -> List<Stop> {
  across = distances_across(drawn)
  var stops: List<Stop> = [Stop { at: 0, landmark: :start }]
  var furthest = 0, direction = 0.0
  for at, distance in across {
    gain = distance - across[furthest]
    if gain * direction > 0.0 {
      furthest = at
    } else if gain.abs() > reach {
      if direction != 0.0 { stops.push(Stop { at: furthest, landmark: :turn }) }
      (furthest, direction) = (at, gain.sign())
    }
  }

  stops + [Stop { at: across.size - 1, landmark: :end }]
}

// How far the line has moved across the rays by each of its points.
fn distances_across(drawn: Sketch) -> List<F64> {
  (points, sunward) = (drawn.line.points, drawn.from.to_local(drawn.from.eye + drawn.light.toward))
  var across: List<F64> = [0.0]
  for at in 1..points.size {
    ray: Point = vec2(sunward.x, -sunward.y) * focal_length - points[at] * sunward.z
    across.push(across[at - 1] + (points[at] - points[at - 1]).cross(ray.normalize_or_zero()))
  }

  across
}
