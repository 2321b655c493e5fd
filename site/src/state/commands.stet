// What the buttons and the keys can ask for. Both go through `run`, so they can't disagree about
// what's allowed.
import widgets/shortcuts
import ../rules/orbit { Stride }
import ./camera
import ./own
import ./pencil
import ./pointers
import ./studio
import ./weather

const step = 0.13

pub table Command | label: Str           | keys: Str {
  draw            | "Draw"               | "d"
  walk            | "Walk"               | "w"
  stroll          | "Stroll"             | "s"
  as_drawn        | "As drawn"           | "a"
  undo            | "Undo"               | "mod+z"
  redo            | "Redo"               | "mod+shift+z"
  walk_left       | "Walk left"          | "left"
  walk_right      | "Walk right"         | "right"
  rise            | "Rise"               | "up"
  sink            | "Sink"               | "down"
  step_in         | "Step closer"        | "plus"
  step_back       | "Step back"          | "-"
  sun_left        | "Turn the sun left"  | "shift+left"
  sun_right       | "Turn the sun right" | "shift+right"
  sun_up          | "Raise the sun"      | "shift+up"
  sun_down        | "Lower the sun"      | "shift+down"
  discard         | "Discard the wire"   | "escape"
  done            | "Finish touching up" | "escape"
}

pub fn Command.shortcut(self) -> shortcuts.Command<Command> {
  shortcuts.Command { id: self, label: @label, keys: @keys }
}

pub fn is_allowed(command: Command) -> Bool {
  match command {
    :draw | :sun_left | :sun_right | :sun_up | :sun_down => true
    :discard => pencil.has_draft and not pencil.is_touching_up
    :done => pencil.is_touching_up
    :undo => not pencil.is_at_rest or studio.can_undo
    :redo => pencil.can_redo or (pencil.is_at_rest and studio.can_redo)

    // A line has no depth until it has a shadow, so it can't be seen from anywhere else.
    :walk | :stroll | :as_drawn => not pencil.has_draft
    :walk_left | :walk_right | :rise | :sink | :step_in | :step_back => not pencil.has_draft
  }
}

pub fn run(command: Command) {
  if not is_allowed(command) { return }
  match command {
    :draw => pointers.choose(:draw)
    :walk => pointers.choose(:walk)
    :stroll => camera.toggle_stroll()
    :as_drawn => camera.return_to(studio.work.latest_sketch())
    :undo => if pencil.is_at_rest { own.undo_change() } else { pencil.undo_step() }
    :redo => if pencil.can_redo { pencil.redo_step() } else { own.redo_change() }
    :walk_left => camera.walk(Stride { left: step })
    :walk_right => camera.walk(Stride { left: -step })
    :rise => camera.walk(Stride { up: step })
    :sink => camera.walk(Stride { up: -step })
    :step_in => camera.walk(Stride { zoom: 1.0 + step })
    :step_back => camera.walk(Stride { zoom: 1.0 / (1.0 + step) })
    :sun_left => pencil.move_sun(weather.light.moved(-step, 0.0))
    :sun_right => pencil.move_sun(weather.light.moved(step, 0.0))
    :sun_up => pencil.move_sun(weather.light.moved(0.0, step))
    :sun_down => pencil.move_sun(weather.light.moved(0.0, -step))
    :discard => pencil.discard()
    :done => pencil.finish_touch_up()
  }
}

var listener = shortcuts.Listener()

pub fn press_key(event: KeyEvent) {
  allowed = Command.all.filter(is_allowed).map(command => command.shortcut())
  if @listener.press(event, allowed) is some(command) { run(command) }
}
