// Changing which sculpture is on show, and standing where it can be seen.
import ../rules/sculpture { Sculpture }
import ./camera
import ./pencil
import ./pointers
import ./screen
import ./studio { Guest }

pub fn visit(title: Str, work: Sculpture) {
  studio.show(Guest { title, work })
  arrive(:walk)
  if not screen.prefers_stillness() { camera.toggle_stroll() }
}

pub fn go_home() {
  studio.show_own()
  arrive(:draw)
}

pub fn start_over() {
  if studio.start_over() { arrive(:draw) }
}

fn arrive(tool: pointers.Tool) {
  pencil.forget_draft()
  camera.return_to(studio.work.latest_sketch(), at_once: true)
  pointers.choose(tool)
}
