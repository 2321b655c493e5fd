// Decides what each press, drag and lift on the picture is for.
import extra/gestures
import ../rules/orbit { Stride }
import ../rules/perches
import ../rules/ring
import ../rules/space { Point }
import ./camera
import ./pencil
import ./screen
import ./studio

const radians_a_pixel = 0.006

pub type Tool = draw | walk

var chosen = Tool.draw

// A wire that's waiting for its shadow always gets the pencil.
pub live tool: Tool = if pencil.has_draft { :draw } else { @chosen }

// The press that took up the pencil. No other pointer can add to its stroke, or end it.
var drawing: PointerEvent? = none
var held = gestures.Pointers.new()

// Where the pointer is, if it's over the picture.
var hovering: Point? = none

pub live joint: Point? = if pencil.is_drawing_line
    and pencil.current is some(it)
    and @hovering is some(point) {
  ring.closed_line(it.sketch.line, point)?.points[0]
} else {
  none
}

pub live perch: Point? = if @tool == :draw
    and @joint is none
    and (not pencil.has_draft or pencil.is_drawing_line)
    and @hovering is some(point) {
  perches.best_near(studio.work, camera.from, point)?.point
} else {
  none
}

pub fn choose(wanted: Tool) { @chosen = wanted }

pub fn press(event: PointerEvent) {
  if @drawing is some(first) {
    // A palm may rest on the screen while a stylus draws, but a second finger starts a walk.
    if event.touch and not first.touch { return }
    drop_pencil()
  }

  // A stylus or a mouse takes over from anything that was already touching.
  if not event.touch { @held = gestures.Pointers.new() }
  @held.press(event)
  camera.stand_still()
  if @tool == :draw and event.button == 0 and not event.shift and @held.count() == 1 {
    @drawing = event
    pencil.press(screen.size.point_at(event.x, event.y))
  }
}

pub fn move(event: PointerEvent) {
  motion = @held.move(event)
  @hovering = screen.size.point_at(event.x, event.y)
  if @drawing?.id == event.id {
    pencil.drag(screen.size.point_at(event.x, event.y))
  } else if @drawing is none and motion is some(it) {
    walk(Stride { left: it.dx * radians_a_pixel, up: it.dy * radians_a_pixel, zoom: it.scale })
  }
}

pub fn lift(event: PointerEvent) {
  @held.lift(event)
  leave()
  if @drawing?.id != event.id { return }
  @drawing = none
  pencil.lift(screen.size.point_at(event.x, event.y))
}

pub fn cancel(event: PointerEvent) {
  @held.cancel(event)
  if @drawing?.id == event.id { drop_pencil() }
}

pub fn leave() { @hovering = none }

pub fn turn_wheel(event: PointerEvent) {
  walk(Stride { zoom: gestures.wheel(event, always_zooms: true).scale })
}

fn walk(step: Stride) {
  if pencil.has_draft { pencil.remind() } else { camera.walk(step) }
}

fn drop_pencil() {
  @drawing = none
  pencil.interrupt()
}
