// Takes the sketcher through a wire's two strokes.
import widgets/toasts
import ../rules/draft { Draft, shortest_line, shortest_shadow }
import ../rules/sketch { Sketch }
import ../rules/space { Point }
import ../rules/stroke { Stroke }
import ../rules/sun { Sun }
import ./camera
import ./studio
import ./weather

pub var current: Draft? = none

pub live step = @current?.step

pub fn press(point: Point) {
  if edit @current is some(it) {
    it.sketch.shadow = Stroke.through([point])
    it.step = :drawing_shadow
  } else {
    var drawn = Sketch { from: camera.from, light: weather.light }
    draft.begin_line(edit drawn, studio.work, point)
    @current = Draft { sketch: drawn }
  }
}

pub fn drag(point: Point) {
  if edit @current is some(it) { it.draw_to(point) }
}

pub fn lift(point: Point) {
  it = @current else return
  match it.step {
    :drawing_line => end_line(it.sketch, point)
    :awaiting_shadow => {}
    :drawing_shadow => end_shadow(it.sketch, point)
  }
}

fn end_line(take drawn: Sketch, point: Point) {
  draft.end_line(edit drawn, studio.work, point)
  if drawn.line.is_full() { toasts.show("That's as long as one wire gets.") }
  if drawn.line.length() < shortest_line { discard() } else { await_shadow(drawn) }
}

fn end_shadow(take drawn: Sketch, point: Point) {
  drawn.shadow.end_at(point)
  if drawn.shadow.length() < shortest_shadow { await_shadow(drawn) } else { finish(drawn) }
}

fn await_shadow(take drawn: Sketch) {
  @current = Draft { sketch: Sketch { ..drawn, shadow: Stroke() }, step: :awaiting_shadow }
}

fn finish(take drawn: Sketch) {
  studio.add(drawn)
  discard()
  camera.show_depth(studio.work.pieces.size == 1)
}

// Drops the stroke that's under way. A finished line is kept.
pub fn interrupt() {
  it = @current else return
  if it.step == :drawing_line { discard() } else { await_shadow(it.sketch) }
}

// A wire that's waiting for its shadow takes the new sun, but a shadow is drawn under just one.
pub fn move_sun(moved: Sun) {
  if @step == :drawing_shadow { return }
  weather.put_sun(moved)
  if edit @current is some(it) { it.sketch.light = moved }
}

pub fn skip_shadow() {
  if @current is some(it) and it.step == :awaiting_shadow { finish(it.sketch) }
}

pub fn discard() { @current = none }

// Says why the view won't move. The wait keeps one drag from saying so over and over.
pub action remind() {
  skip if running

  toasts.show("This wire is still flat. Draw its shadow, and then you can walk around it.")
  await sleep(5s)
}
