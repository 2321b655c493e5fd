// Paints a draft, and the rays that guide its shadow. A new line is still flat, and so is a wire
// whose shadow is being redrawn. In a touch-up the wire stays on show, with its drawn shadow.
import browser
import vectors { vec2 }
import ../rules/draft { Draft }
import ../rules/frame { Frame }
import ../rules/guide { Guide, Stop }
import ../rules/lane { Lane, reach }
import ../rules/sculpture { Sculpture }
import ../rules/sketch { Sketch }
import ../rules/space { Point }
import ../rules/splice
import ../rules/stroke { Stroke }
import ./ink { Pen }
import ./shadows

const width = 6.5

// Tags that are fewer pixels apart than this would overlap.
const tag_spacing = 130.0

pub fn paint_flat_wire(pen: Pen, current: Draft, size: Frame) {
  drawn = current.sketch
  if current.step is :drawing_line(_) { return paint_line(pen, drawn, []) }

  help = Guide(drawn)
  paint_rays(pen, drawn.line.points, help.lanes, help.stops, [help.next])
  pen.begin_path()
  ink.add_path(pen, drawn.shadow.points)
  shadows.stroke_softly(pen, width)
  paint_line(pen, drawn, help.explained)
  if drawn.is_ring { paint_target(pen, drawn.point_at(:start), "closed") }
  tag_stops(pen, drawn, help, size)
  if help.tip is some(at) and drawn.shadow.points.last() is some(end) {
    paint_pairing(pen, drawn.line.points[at], end)
  }
}

// In a touch-up, a ray is bright if the shadow should reach it and doesn't.
pub fn paint_touch_up_rays(pen: Pen, current: Draft, work: Sculpture) {
  drawn = current.sketch
  hung = work.piece(current.number)?.wire else return
  stops = guide.stops_of(drawn)
  missed = stops.filter(stop => hung.guesses[min(stop.at, hung.guesses.size - 1)])
  paint_rays(pen, drawn.line.points, drawn.lanes(), stops, missed)
}

// These strokes are crisp, to tell them from the shadow that the wire really casts.
pub fn paint_touch_up_strokes(pen: Pen, current: Draft) {
  drawn = current.sketch
  patch = if current.step is :drawing_patch(under_way) { under_way } else { Stroke() }
  for (points, color) in [
    (drawn.shadow.points[..], ink.night),
    (patch.points[..], ink.patch_color),
  ] {
    ink.line(pen, points, "white", width)
    ink.line(pen, points, color, width * 0.6)
  }

  for point in splice.joins(drawn.shadow, patch, drawn.is_ring) { paint_ring(pen, point) }
}

// The line is hollow, and fills with metal as its shadow explains it.
fn paint_line(pen: Pen, drawn: Sketch, explained: [Bool]) {
  points = drawn.line.points
  ink.line(pen, points, drawn.metal.shade(-24.0), width)
  ink.line(pen, points, "white", width * 0.6)
  pen.begin_path()
  for at in 1..explained.size {
    if explained[at - 1] and explained[at] { ink.add_path(pen, points[at - 1..at + 1]) }
  }

  ink.stroke_path(pen, drawn.metal.shade(2.0), width * 0.7)
}

fn paint_rays(pen: Pen, points: [Point], lanes: [Lane?], stops: [Stop], bright: [Stop]) {
  for stop in bright {
    for spread in [2.0, 1.5, 1.0, 0.5] {
      ink.line(pen, ray(points, lanes, stop.at), "rgb(255 226 130 / 0.3)", reach * spread)
    }
  }

  for at in 0..points.size by 3 + points.size / 100 {
    ink.line(pen, ray(points, lanes, at), "rgb(250 180 50 / 0.2)", 1.0)
  }

  for stop in stops {
    ink.line(pen, ray(points, lanes, stop.at), "rgb(240 160 20 / 0.8)", 1.4)
  }
}

// The sun's ray from a point of the line, down to the near end of its lane.
fn ray(points: [Point], lanes: [Lane?], at: Int) -> List<Point> {
  if lanes[at] is some(path) { [points[at], path.near.shadow] } else { [] }
}

// Shows which point of the wire casts the shadow that's under the pen.
fn paint_pairing(pen: Pen, point: Point, shadow: Point) {
  ink.dotted_line(pen, [point, shadow], ink.night, 2.2, 6.0)
  for end in [point, shadow] {
    ink.disc(pen, end, 7.0, "white")
    ink.disc(pen, end, 4.5, ink.night)
  }
}

fn tag_stops(pen: Pen, drawn: Sketch, help: Guide, size: Frame) {
  next = help.signpost(drawn, help.next, size) else return

  // The tag gets out of the way as the pen arrives.
  if drawn.shadow.points.last() is some(tip)
      and (tip - next).length() * size.scale() < tag_spacing / 2.0 {
    return
  }

  tag_stop(pen, help, help.next, next)
  if help.next.landmark != :start { return }

  last = help.stops[help.stops.size - 1]
  end = help.signpost(drawn, last, size) else return
  if (end - next).length() * size.scale() > tag_spacing { tag_stop(pen, help, last, end) }
}

fn tag_stop(pen: Pen, help: Guide, stop: Stop, point: Point) {
  if help.is_one_spot(stop) {
    paint_target(pen, point, "{stop.landmark.name} here")
  } else {
    ink.tag(pen, point, "{stop.landmark.name} on this ray", ink.night)
  }
}

pub fn paint_target(pen: Pen, point: Point, words: Str) {
  paint_ring(pen, point)
  ink.tag(pen, point - vec2(0.0, 34.0), words, ink.night)
}

fn paint_ring(pen: Pen, point: Point) {
  ink.ring(pen, point, 12.0, "white", 5.0)
  ink.ring(pen, point, 12.0, ink.night, 2.5)
}
