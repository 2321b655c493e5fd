// All that goes into one wire: the two strokes, where they were drawn from, and under what sun.
import json { Json }
import ./lane { Lane, reach }
import ./matching { Misses }
import ./space { Point }
import ./span { Span, is_afloat }
import ./stroke { Stroke }
import ./sun { Sun }
import ./viewpoint { Depth, Viewpoint, nearest }

pub table Metal | label: Str  | hue: Int | saturation: Int | lightness: F64 {
  copper        | "Copper"    | 18       | 76              | 50.0
  brass         | "Brass"     | 43       | 82              | 50.0
  verdigris     | "Verdigris" | 168      | 58              | 39.0
  iron          | "Iron"      | 228      | 18              | 31.0
}

pub Metal is Json

// The metal's color in CSS, made lighter by this many points out of 100.
pub fn Metal.shade(self, lighter: F64) -> Text {
  "hsl({@hue} {@saturation}% {(@lightness + lighter).round()}%)"
}

// An end of a wire that hangs on the wire with this number, and so has this depth. One that has
// come loose has no number. It holds its end just as before, so that nothing moves.
pub data Hook { number: Int?, depth: Depth }

pub fn Hook.is_loose(self) -> Bool { @number is none }
pub fn Hook.loosened(self) -> Hook { Hook { number: none, depth: @depth } }

pub type End = start | end

// If its shadow disagrees with a hook, a wire is tethered. From one point to the next, it may then
// leave the hook's depth by this share of it, so that the shadow bends it and doesn't tear it off.
const hook_slope = 0.03

pub const usual_depth = 880.0

pub data Sketch {
  from: Viewpoint = viewpoint.home,
  light: Sun = sun.morning,
  line: Stroke = Stroke(),
  shadow: Stroke = Stroke(),
  metal: Metal = :copper,
  start_hook: Hook? = none,
  end_hook: Hook? = none,

  // The wire hangs at this depth if nothing says otherwise.
  likely_depth: Depth = usual_depth,

  // An old saved wire is tethered whatever its shadow says, since it would otherwise change shape.
  is_always_tethered: Bool = false,

  // A ring's end is joined to its start, and so has no hook of its own.
  is_ring: Bool = false,
} where not is_ring or (is_loop(line) and end_hook is none)

pub fn is_loop(line: Stroke) -> Bool {
  line.size() >= 2 and line.points[0] == line.points[line.size() - 1]
}

// The same line as an open wire, whose end is free.
pub fn Sketch.opened(self) -> Sketch { Sketch { ..self, is_ring: false } }

// A ring's start hook holds its end too.
fn Sketch.hold_on_end(self) -> Hook? {
  if @is_ring { @start_hook } else { @end_hook }
}

// The depths that each point of the line may take, whichever point of the shadow it's matched to.
pub fn Sketch.spans(self) -> List<Span> {
  require @line.size() >= 2
  claim result.size == @line.size()
  claim if @start_hook is some(hook) { identical(result[0], hook.only()) }
  claim if @hold_on_end() is some(hook) { identical(result[result.size - 1], hook.only()) }
  claim every at, allowed in result {
    @is_hooked_at(at) or allowed.is_within(span.above_clouds(@from, @line.points[at]))
  }

  claim if @start_hook is none and @end_hook is none {
    every at, allowed in result {
      identical(allowed, span.above_clouds(@from, @line.points[at]))
    }
  }

  last = @line.size() - 1
  (start, end) = (@tether(@start_hook, 0), @tether(@hold_on_end(), last))
  var spans = List.filled_by(last + 1, at => {
    free = span.above_clouds(@from, @line.points[at])
    @tethered(@tethered(free, start, at), end, last - at)
  })

  if @start_hook is some(hook) { spans[0] = hook.only() }
  if @hold_on_end() is some(hook) { spans[last] = hook.only() }
  spans
}

pub spec fn Sketch.is_hooked_at(self, at: Int) -> Bool {
  (at == 0 and @start_hook is not none) or (at == @line.size() - 1 and @hold_on_end() is not none)
}

// Whether the whole line can hang above the clouds, with its ends on their hooks.
pub fn Sketch.can_float(self) -> Bool {
  require @line.size() >= 2

  @line.points.all(point => is_afloat(@from.place(point, nearest)))
    and is_afloat(@from.place(@point_at(:start), @start_hook?.depth else nearest))
    and is_afloat(@from.place(@point_at(:end), @end_hook?.depth else nearest))
}

fn Hook.only(self) -> Span { Span { near: @depth, far: @depth } }

// The hook on the point `at`, unless the drawn shadow starts or ends on that hook's own.
fn Sketch.tether(self, hook: Hook?, at: Int) -> Hook? {
  place = @from.place(@line.points[at], try hook?.depth)
  cast = @from.see(@light.shadow_of(place)) else return hook
  ends = [@shadow.points.first(), @shadow.points.last()]
  agrees = ends.any(end => end is some(point) and (point - cast).length() <= reach)
  if agrees and not @is_always_tethered { none } else { hook }
}

// The part of a span that the wire can reach in this many links from a hook. A short wire between
// two distant hooks is allowed to be as steep as it needs.
fn Sketch.tethered(self, free: Span, hook: Hook?, links: Int) -> Span {
  depth = hook?.depth else return free
  gap = ((@start_hook?.depth else depth) - (@end_hook?.depth else depth)).abs()
  slack = F64(links) * max(depth * hook_slope, 1.5 * gap / F64(@line.size() - 1))
  free.narrowed(depth - slack, depth + slack)
}

pub fn Sketch.hook_at(self, end: End) -> Hook? {
  if end == :start { @start_hook } else { @end_hook }
}

pub fn Sketch.index_of(self, end: End) -> Int {
  if end == :start { 0 } else { @line.size() - 1 }
}

pub fn Sketch.point_at(self, end: End) -> Point { @line.points[@index_of(end)] }

// The ends that are hooked or loose.
pub fn Sketch.held_ends(self) -> List<End> { End.all.filter(end => @hook_at(end) is not none) }

pub fn Sketch.loose_ends(self) -> List<End> {
  End.all.filter(end => @hook_at(end)?.is_loose() == true)
}

pub fn Sketch.hangs_on(self, number: Int) -> Bool {
  @start_hook?.number == number or @end_hook?.number == number
}

pub fn Sketch.lanes(self) -> List<Lane?> {
  spans = @spans()
  List.filled_by(spans.size, at => Lane.of(@from, @light, @line.points[at], spans[at]))
}

// By how many reaches each point of the shadow misses each of the lanes.
pub fn misses_of(lanes: [Lane?], shadow: [Point]) -> List<Misses> {
  lanes.map(lane => shadow.map(point => miss_of(lane, point)))
}

pub fn miss_of(lane: Lane?, shadow: Point) -> F64 {
  (lane?.miss(shadow) else F64.infinity()) / reach
}
