// Says what to do next.
import ../rules/lesson { Part }
import ../state/commands
import ../state/gallery
import ../state/own
import ../state/pencil
import ../state/pointers
import ../state/studio
import ../state/welcome
import ./end_tag { EndTag }

pub view Prompt() {
  <div class="prompt" role="status">
    if welcome.part is some(part) {
      <Demonstrate playing={part}/>
    } else if pencil.needs_shadow {
      <AskForShadow/>
    } else if pencil.is_touching_up {
      <h2>"Touch up its shadow"</h2>
      <p>"Draw over a part of the dark line, or on from it. Begin or end on the line."</p>
      <button class="on-sky" autofocus on.click={commands.run(:done)}>"Done"</button>
    } else if pencil.is_drawing_line or studio.work.is_empty() {
      <h2>"Draw a wire in the air"</h2>
      <p>"Any line will do. Its shadow comes next."</p>
      if pointers.tool == :walk {
        <button class="on-sky" on.click={pointers.choose(:draw)}>"Pick up the pencil"</button>
      }
    } else if studio.guest is some(visitor) {
      <Introduce title={visitor.title}/>
    } else if pointers.tool == :walk {
      <h2>"Drag to walk around it"</h2>
      <p>"Scroll or pinch to step closer, and try moving the sun."</p>
    } else if studio.work.latest_piece() is some(latest) and latest.wire.percent_guessed() > 0 {
      <h2>"The pink dots are a guess"</h2>
      <p>"The shadow doesn't say how far away they are."</p>
      <button class="on-sky" on.click={pencil.redraw_shadow(latest)}>"Try the shadow again"</button>
    } else {
      <h2>"Walk around it, or draw another"</h2>
      <p>"Begin or end a line on a wire to hook it on."</p>
    }
  </div>
}

view Demonstrate(playing: Part) {
  <h2>"Draw a wire in the air"</h2>
  <p>"Here's how it goes. Start drawing anywhere to make your own."</p>
  <ol>
    for part in Part.all { <li class.playing={part == playing}>{part.words}</li> }
  </ol>
}

view AskForShadow() {
  <h2>"Now draw its shadow on the clouds"</h2>
  <p>
    if pencil.is_ring { "It has closed into a ring. " }
    "Go from one bright ray to the next. Dip down to bring the wire nearer."
  </p>
  if pencil.is_awaiting_shadow {
    <button class="on-sky" on.click={pencil.discard()}>
      if pencil.is_redrawing { "Keep the old shadow" } else { "Discard the wire" }
    </button>
    <button class="on-sky" on.click={pencil.skip_shadow()}>"Just guess"</button>
  }
  if pencil.can_open {
    <button class="on-sky" on.click={pencil.open_ring()}>"Open the ring"</button>
  }
  if pencil.can_unhook and pencil.current is some(it) {
    <div class.same-row={pencil.is_ring}>
      for end in it.sketch.held_ends() {
        <button class="on-sky" on.click={pencil.unhook(end)}>"Unhook its {end.name}"</button>
        <EndTag end={end} point={it.sketch.point_at(end)}/>
      }
    </div>
  }
}

view Introduce(title: Str) {
  <h2>{title}</h2>
  <p>
    "Drag to walk around it. "
    if own.work.is_empty() {
      "You can draw on it too."
    } else {
      "If you change it, yours goes to My sculptures."
    }
  </p>
  <button class="on-sky" on.click={gallery.go_home()}>
    if own.work.is_empty() { "Draw my own" } else { "Back to mine" }
  </button>
}
