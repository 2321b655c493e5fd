// The window that the picture fills.
import ../rules/frame { Frame }
import ./pencil
import ./studio

pub var size = measure()

// A sculpture may have been drawn in a window of another shape, and no walk would bring it into
// this one. Drawing doesn't call this, so the picture never shrinks under the pen.
pub fn refit() { @size = measure() }

fn measure() -> Frame {
  (width, height) = Window.size()
  var sketches = studio.work.pieces.map(piece => piece.wire.sketch)
  if pencil.current is some(it) { sketches.push(it.sketch) }
  points = sketches.flat_map(drawn => drawn.line.points + drawn.shadow.points)
  Frame { width: F64(max(width, 1)), height: F64(max(height, 1)) }.showing(points)
}

task follow_window {
  loop {
    await Window.wait_for(["resize"])
    refit()
  }
}

pub fn prefers_stillness() -> Bool { Window.matches_media("(prefers-reduced-motion: reduce)") }
