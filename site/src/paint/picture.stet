// Paints all that's in front of the sky and the clouds.
import browser
import ../rules/frame { Frame }
import ../rules/scene { Scene }
import ./drafting
import ./ends
import ./ink { Pen }
import ./shadows
import ./wires

pub fn paint(canvas: HTMLCanvasElement, size: Frame, shown: Scene) {
  pen = canvas.get_context("2d") else return
  ratio = window.device_pixel_ratio
  (width, height) = ((size.width * ratio).round(), (size.height * ratio).round())
  if F64(canvas.width) != width or F64(canvas.height) != height {
    canvas.width = width
    canvas.height = height
  }

  pen.reset_transform()
  pen.clear_rect(0, 0, width, height)
  pen.set_transform(size.scale() * ratio, 0, 0, size.scale() * ratio, width / 2.0, height / 2.0)
  pen.line_cap = :round
  pen.line_join = :round

  shadows.paint(pen, shown)
  match shown.draft {
    none => {
      paint_sculpture(pen, shown)
      wires.tag_guess(pen, shown)
    }
    some(current) if current.kind == :touch_up => {
      drafting.paint_touch_up_rays(pen, current, shown.work)
      paint_sculpture(pen, shown)
      drafting.paint_touch_up_strokes(pen, current)
      wires.tag_guess(pen, shown)
    }
    some(current) => {
      paint_sculpture(pen, shown)
      drafting.paint_flat_wire(pen, current, size)
    }
  }
}

// The wires, their loose ends, and any spot where the pen would hook on or close a ring.
fn paint_sculpture(pen: Pen, shown: Scene) {
  wires.paint(pen, shown)
  if shown.marks_loose_ends { ends.mark_loose(pen, shown) }
  if shown.perch is some(point) { drafting.paint_target(pen, point, "hook on") }
  if shown.joint is some(point) { drafting.paint_target(pen, point, "close the ring") }
}
