// The window that the picture fills.
import ../rules/frame { Frame }

pub var size = measure()

fn measure() -> Frame {
  (width, height) = Window.size()
  Frame { width: F64(max(width, 1)), height: F64(max(height, 1)) }
}

task follow_window {
  loop {
    await Window.wait_for(["resize"])
    @size = measure()
  }
}

pub fn prefers_stillness() -> Bool { Window.matches_media("(prefers-reduced-motion: reduce)") }
