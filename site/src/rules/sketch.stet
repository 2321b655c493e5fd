// All that goes into one wire: the two strokes, where they were drawn from, and under what sun.
import ./lane { Lane, reach }
import ./matching { Misses }
import ./space { Point }
import ./span { Span }
import ./stroke { Stroke }
import ./sun { Sun }
import ./viewpoint { Depth, Viewpoint }

pub table Metal | label: Str  | hue: Int | saturation: Int | lightness: F64 {
  copper        | "Copper"    | 18       | 76              | 50.0
  brass         | "Brass"     | 43       | 82              | 50.0
  verdigris     | "Verdigris" | 168      | 58              | 39.0
  iron          | "Iron"      | 228      | 18              | 31.0
}

// The metal's color in CSS, made lighter by this many points out of 100.
pub fn Metal.shade(self, lighter: F64) -> Text {
  "hsl({@hue} {@saturation}% {(@lightness + lighter).round()}%)"
}

pub data Sketch {
  from: Viewpoint = viewpoint.home,
  light: Sun = sun.morning,
  line: Stroke = Stroke(),
  shadow: Stroke = Stroke(),
  metal: Metal = :copper,

  // The wire hangs at this depth if nothing says otherwise.
  likely_depth: Depth = 880.0,
}

// The depths that each point of the line may take, whatever the shadow says.
pub fn Sketch.spans(self) -> List<Span> {
  claim result.size == @line.size()

  @line.points.map(point => span.above_clouds(@from, point))
}

pub fn Sketch.lanes(self) -> List<Lane?> {
  spans = @spans()
  List.filled_by(spans.size, at => Lane.of(@from, @light, @line.points[at], spans[at]))
}

// By how many reaches each point of the shadow misses each of the lanes.
pub fn misses_of(lanes: [Lane?], shadow: [Point]) -> List<Misses> {
  lanes.map(lane => shadow.map(point => miss_of(lane, point)))
}

pub fn miss_of(lane: Lane?, shadow: Point) -> F64 {
  (lane?.miss(shadow) else F64.infinity()) / reach
}
