// Says what to do next.
import ../state/pencil
import ../state/pointers
import ../state/studio

table Advice | title: Str                          | detail: Str {
  line       | "Draw a wire in the air"            | "Any line will do. Its shadow comes next."
  shadow     | "Now draw its shadow on the clouds" | "Go from one bright ray to the next. Dip down to bring the wire nearer."
  next_wire  | "Walk around it, or draw another"   | "Begin or end a line on a wire to hook it on."
  walking    | "Drag to walk around it"            | "Scroll or pinch to step closer, and try moving the sun."
  guessed    | "The pink dots are a guess"         | "No part of the shadow could explain them."
}

live advice: Advice = if pencil.step is some(:awaiting_shadow | :drawing_shadow) {
  :shadow
} else if pointers.tool == :walk {
  :walking
} else if pencil.step is none and studio.work.pieces.last() is some(latest) {
  if latest.wire.percent_guessed() > 0 { :guessed } else { :next_wire }
} else {
  :line
}

pub view Prompt() {
  <div class="prompt">
    <div role="status">
      <h2>{@advice.title}</h2>
      <p>{@advice.detail}</p>
    </div>
    if pencil.step == :awaiting_shadow {
      <button on.click={pencil.discard()}>
        if pencil.is_redrawing { "Keep the old shadow" } else { "Discard the wire" }
      </button>
      <button on.click={pencil.skip_shadow()}>"Just guess"</button>
    } else if @advice == :guessed and studio.work.pieces.last() is some(latest) {
      <button on.click={pencil.redraw_shadow(latest)}>"Try the shadow again"</button>
    }
  </div>
}
