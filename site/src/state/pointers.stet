// Decides what each press, drag and lift on the picture is for.
import ./pencil
import ./screen

// The pointer that holds the pencil. No other can add to its stroke, or end it.
var drawing: Int? = none

pub fn press(event: PointerEvent) {
  if event.button != 0 or @drawing is not none { return }
  @drawing = event.id
  pencil.press(screen.size.point_at(event.x, event.y))
}

pub fn move(event: PointerEvent) {
  if @drawing == event.id { pencil.drag(screen.size.point_at(event.x, event.y)) }
}

pub fn lift(event: PointerEvent) {
  if @drawing != event.id { return }
  @drawing = none
  pencil.lift(screen.size.point_at(event.x, event.y))
}

pub fn cancel(event: PointerEvent) {
  if @drawing != event.id { return }
  @drawing = none
  pencil.interrupt()
}
