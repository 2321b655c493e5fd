// Where the sketcher is standing, and the moves that the page makes for them.
import math { tau }
import ../rules/orbit { Stride }
import ../rules/sketch { Sketch }
import ../rules/space { eased }
import ../rules/viewpoint { Viewpoint }
import ./screen
import ./studio
import ./weather

const stroll_radians_a_second = 0.4

type Move = glide(to: Viewpoint) | sway(radians: F64, seconds: F64)

pub var from = studio.work.latest_sketch().from
pub var is_strolling = false

live pivot = orbit.pivot_of(studio.work, @from)

pub fn stand_still() {
  play.stop()
  @is_strolling = false
}

pub fn walk(step: Stride) {
  stand_still()
  @from = orbit.walk(@from, @pivot, step)
}

pub fn toggle_stroll() {
  play.stop()
  @is_strolling = not @is_strolling
}

// Goes back to where a wire was drawn from, and puts the sun back where it was then.
pub fn return_to(drawn: Sketch, at_once: Bool = false) {
  stand_still()
  screen.refit()
  weather.put_sun(drawn.light)
  to = drawn.from
  if at_once or screen.prefers_stillness() or to == @from { @from = to } else { play(:glide(to)) }
}

// A new wire looks just as flat as its drawing, so the view leans each way to show its depth.
// That's brief for later wires, when the sketcher wants to get on.
pub fn show_depth(is_first_wire: Bool) {
  if screen.prefers_stillness() { return }
  play(if is_first_wire { :sway(0.55, 3.6) } else { :sway(0.1, 1.2) })
}

action play(move: Move) {
  restart if running

  (start, around) = (@from, @pivot)
  length = if move is :sway(_, seconds) { seconds } else { 0.9 }
  began = await Window.next_frame()
  loop {
    share = eased((await Window.next_frame() - began) / 1000.0 / length)
    @from = match move {
      :glide(to) => orbit.between(start, to, around, share)
      :sway(..) if share >= 1.0 => start
      :sway(radians, _) => orbit.walk(start, around, Stride { left: radians * (share * tau).sin() })
    }

    if share >= 1.0 { return }
  }
}

task stroll {
  run while @is_strolling

  var last_frame = await Window.next_frame()
  loop {
    now = await Window.next_frame()

    // A hidden tab gets no frames, so a long gap counts as a short one.
    seconds = min(now - last_frame, 250.0) / 1000.0
    @from = orbit.walk(@from, @pivot, Stride { left: seconds * stroll_radians_a_second })
    last_frame = now
  }
}
