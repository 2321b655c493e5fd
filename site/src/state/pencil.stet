// Takes the sketcher through a wire's two strokes, and any that touch up its shadow.
import extra/undo { History }
import widgets/menus
import ../rules/draft { Draft, shortest_shadow }
import ../rules/sculpture { Piece }
import ../rules/sketch { End, Metal, Sketch }
import ../rules/space { Point }
import ../rules/splice { Refusal }
import ../rules/stroke { Stroke }
import ../rules/sun { Sun }
import ./camera
import ./notices
import ./studio
import ./weather

pub var current: Draft? = none
pub var metal = Metal.copper

// The waiting line as it was before each time that an end was unhooked, or its ring was opened.
var releases = History<Sketch>.new()

// A finished new line that was discarded, and that Redo can bring back with its releases.
var dropped: (Draft, History<Sketch>)? = none

live kind = @current?.kind
live step = @current?.step

pub live has_draft = @current is not none
pub live is_redrawing = @kind == :redrawn_shadow
pub live is_touching_up = @kind == :touch_up
pub live is_ring = @current?.sketch.is_ring == true

pub live is_drawing_line = @step is some(:drawing_line(_))
pub live is_awaiting_shadow = @step == :awaiting_shadow
pub live needs_shadow = @is_awaiting_shadow or @step == :drawing_shadow

// Whether all that's been drawn is in the sculpture, as it is between the strokes of a touch-up.
pub live is_at_rest = not @has_draft or @step == :awaiting_patch

pub live can_redo = if @has_draft {
  @is_awaiting_shadow and @releases.can_redo()
} else {
  @dropped is not none
}

pub live can_unhook = @is_awaiting_shadow and @kind == :new_line
pub live can_open = @is_awaiting_shadow and @is_ring

pub fn press(point: Point) {
  if edit @current is some(it) and it.kind == :touch_up {
    it.step = :drawing_patch(Stroke.through([point]))
  } else if edit @current is some(it) {
    it.sketch.shadow = Stroke.through([point])
    it.step = :drawing_shadow
  } else if studio.work.is_full() {
    notices.show("A sculpture holds {sculpture.most_wires} wires. Remove one to draw another.")
  } else {
    var drawn = Sketch { from: camera.from, light: weather.light, metal: @metal }
    draft.begin_line(edit drawn, studio.work, point)
    @current = Draft {
      kind: :new_line,
      number: studio.work.next_number(),
      sketch: drawn,
      step: :drawing_line(Stroke.through([point])),
    }
  }
}

pub fn drag(point: Point) {
  if edit @current is some(it) { it.draw_to(point) }

  // A press isn't another line until the pen has moved, since it may be a tap or start a walk.
  if @dropped is not none
      and @current is some(it)
      and it.step is :drawing_line(trail)
      and not draft.is_stray_tap(it.sketch.line, trail) {
    @dropped = none
  }
}

pub fn lift(point: Point) {
  it = @current else return
  match it.step {
    :drawing_line(trail) => end_line(it, trail, point)
    :awaiting_shadow | :awaiting_patch => {}
    :drawing_shadow => end_shadow(it, point)
    :drawing_patch(patch) => end_patch(it, patch, point)
  }
}

fn end_line(take it: Draft, take trail: Stroke, point: Point) {
  trail.end_at(point)
  draft.end_line(edit it.sketch, studio.work, point)
  if it.sketch.line.is_full() { notices.show("That's as long as one wire gets.") }
  if draft.is_stray_tap(it.sketch.line, trail) { return discard() }
  @dropped = none
  @releases.clear()
  await_shadow(it)
}

fn end_shadow(take it: Draft, point: Point) {
  it.sketch.shadow.end_at(point)
  if it.sketch.shadow.is_full() { notices.show("That's as long as one shadow gets.") }
  if it.sketch.shadow.length() < shortest_shadow { await_shadow(it) } else { finish(it) }
}

fn await_shadow(take it: Draft) {
  // Disabling a menu's button doesn't stop one that's open from moving the view or changing a wire.
  menus.close_menu()
  it.sketch.shadow = Stroke()
  @current = Draft { ..it, step: :awaiting_shadow }
}

fn finish(take it: Draft) {
  if not studio.put(it.number, it.sketch) { return await_shadow(it) }
  forget_draft()
  camera.show_depth(studio.work.pieces.size == 1)
}

// The wire changes at once, and the draft then catches up with it.
fn end_patch(it: Draft, take patch: Stroke, point: Point) {
  await_patch(it)
  patch.end_at(point)
  if patch.length() < shortest_shadow { return }
  shadow = splice.touched_up(it.sketch.shadow, patch, is_ring: it.sketch.is_ring) catch refusal {
    return notices.show(why_not(refusal), duration: 8s)
  }

  _ = studio.put(it.number, Sketch { ..it.sketch, shadow })
}

table why_not(refusal: Refusal) -> Str {
  :meets_nothing => "Nothing changed, since neither end of that stroke meets the shadow."
  :too_long      => "Nothing changed, since that would make the shadow too long."
}

fn await_patch(it: Draft) { @current = Draft { ..it, step: :awaiting_patch } }

// Drops the stroke that's under way. A finished line is kept.
pub fn interrupt() {
  it = @current else return
  match it.step {
    :drawing_line(_) => discard()
    :awaiting_shadow | :drawing_shadow => await_shadow(it)
    :awaiting_patch | :drawing_patch(_) => await_patch(it)
  }
}

// The wire stays as it is until the new shadow is finished.
pub fn redraw_shadow(piece: Piece) {
  if @has_draft { return }
  camera.return_to(piece.wire.sketch, at_once: true)
  @releases.clear()
  await_shadow(draft.redrawn_shadow_of(piece, studio.work))
}

pub fn touch_up(piece: Piece) {
  if @has_draft { return }
  camera.return_to(piece.wire.sketch, at_once: true)
  @current = draft.touch_up_of(piece, studio.work)
}

// Unhooks an end of the new line that's waiting for its shadow.
pub fn unhook(end: End) {
  it = @current else return
  @releases.record(it.sketch)
  @current = Draft { ..it, sketch: draft.unhooked(it.sketch, end, studio.work, it.number) }
}

// Opens the ring that's waiting for its shadow.
pub fn open_ring() {
  it = @current else return
  @releases.record(it.sketch)
  @current = Draft { ..it, sketch: it.sketch.opened() }
}

// The line keeps any sun or metal that it has been given since.
fn take_ends_of(other: Sketch) {
  if edit @current is some(it) {
    it.sketch = Sketch { ..other, light: it.sketch.light, metal: it.sketch.metal }
  }
}

pub fn choose_metal(chosen: Metal) {
  @metal = chosen
  if edit @current is some(it) and it.kind != :touch_up { it.sketch.metal = chosen }
}

// A wire that's waiting for its shadow takes the new sun, but a shadow is drawn under just one.
pub fn move_sun(moved: Sun) {
  if @is_touching_up { return remind() }
  if @step == :drawing_shadow { return }
  weather.put_sun(moved)
  if edit @current is some(it) { it.sketch.light = moved }
}

pub fn skip_shadow() {
  if @current is some(it) and it.step == :awaiting_shadow { finish(it) }
}

// Calls off a new line or a redrawn shadow.
pub fn discard() {
  if @current is some(it) and it.kind == :new_line and @needs_shadow { @dropped = (it, @releases) }

  @current = none
}

// Each finished stroke has changed the wire already, so there's nothing left to save.
pub fn finish_touch_up() { @current = none }

// Takes back a patch that's under way, or the latest release, or else the line.
pub fn undo_step() {
  if @is_touching_up { return interrupt() }
  var drawn = copy @current?.sketch else return
  if @is_awaiting_shadow and @releases.undo(edit drawn) { take_ends_of(drawn) } else { discard() }
}

pub fn redo_step() {
  var drawn = copy @current?.sketch else return redo_line()
  if @releases.redo(edit drawn) { take_ends_of(drawn) }
}

fn redo_line() {
  (it, its_releases) = @dropped.take() else return
  @releases = its_releases
  await_shadow(it)
  @metal = it.sketch.metal
  camera.return_to(it.sketch, at_once: true)
}

// Drops the draft, and leaves nothing to redo.
pub fn forget_draft() {
  @current = none
  @dropped = none
}

// Says why the view won't move. The wait keeps one drag from saying so over and over.
pub action remind() {
  skip if running

  notices.show(
    if @is_touching_up {
      "The view and the sun stay put while you touch up a shadow. Choose Done to move them."
    } else {
      "This wire is still flat. Draw its shadow, and then you can walk around it."
    }
  )
  await sleep(5s)
}

// If the sculpture changes under a draft, as it can from another tab, its hooks may have gone.
task drop_stale_draft {
  restart on studio.work

  @dropped = none
  @current = @current?.carried_to(studio.work)
}
