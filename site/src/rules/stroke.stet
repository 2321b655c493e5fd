// A line as the pen leaves it, in points that are about evenly spaced.
import vectors { vec2 }
import ./space { Point }
import ./viewpoint { is_in_picture }

// Matching compares each point of a wire with each point of its shadow, so this keeps it quick.
pub const most_points = 800

const shortest_step = 4.0
const longest_step = 6.5

// Points lie on a grid of this many to a unit, so that a saved stroke is short and exact.
pub const grid = 4.0

pub type Stroke { pub readonly points: List<Point> }
  claim @points.size <= most_points
  claim every point in @points { is_in_picture(point) }

pub fn Stroke.new() -> Stroke { Stroke { points: [] } }

// The stroke of a pen that moves straight from each of these points to the next.
pub fn Stroke.through(points: [Point]) -> Stroke {
  var stroke = Stroke()
  for point in points { stroke.draw_to(point) }
  if points.last() is some(end) { stroke.end_at(end) }
  stroke
}

pub fn Stroke.size(self) -> Size { @points.size }
pub fn Stroke.is_full(self) -> Bool { @points.size == most_points }

pub fn Stroke.length(self) -> F64 {
  var length = 0.0
  for at in 1..@points.size { length += (@points[at] - @points[at - 1]).length() }
  length
}

// A pen that has hardly moved adds nothing, so a slow hand doesn't use up the stroke.
pub fn Stroke.draw_to(edit self, point: Point) {
  if @points.last() is some(last) and (point - last).length() < shortest_step { return }
  @end_at(point)
}

// Draws all the way to the point, however near it is, unless the stroke fills up.
pub fn Stroke.end_at(edit self, point: Point) {
  last = @points.last() else return @add(point)
  steps = ((point - last).length() / longest_step).ceil().to_int_clamped(0, 1_000_000)
  for step in 1..=steps { @add(last.mix(point, F64(step) / F64(steps))) }
}

// Adds just this point, if there's room for it.
pub fn Stroke.add(edit self, point: Point) {
  rounded = on_grid(point)
  if @is_full() or not is_in_picture(rounded) or @points.last() == rounded { return }
  @points.push(rounded)
}

// The stroke without its unwanted points. It runs straight across any gap that they leave.
pub fn Stroke.keeping(self, is_wanted: fn(Point) -> Bool) -> Stroke {
  var kept = Stroke()
  for at, point in @points {
    if not is_wanted(point) { continue }
    if at > 0 and is_wanted(@points[at - 1]) { kept.add(point) } else { kept.end_at(point) }
  }

  kept
}

pub fn on_grid(point: Point) -> Point {
  vec2((point.x * grid).round() / grid, (point.y * grid).round() / grid)
}
