// How the page works, and its keys.
import widgets/dialog
import widgets/shortcuts
import ../state/commands { Command }

pub view Help(on.close) {
  <dialog.Dialog class="help" aria-label="How it works" on.close={on.close()}>
    <header>
      <h2>"How it works"</h2>
      <button type="button" on.click={on.close()}>"Close"</button>
    </header>
    <div class="columns">
      <div class="stack">
        <p>
          "A line can't say how far away it is, but its shadow can. Each point of your wire slides "
          "toward you or away until its shadow lands on the one that you drew."
        </p>
        <p>
          <strong>"Follow the rays. "</strong>
          "Draw the shadow in one stroke, from either end, and turn back wherever the wire does. "
          "It's surest when drawn from under the line's start, the same way round. "
          "Lower on the page is nearer. Try a zigzag with a looping shadow."
        </p>
        <p>
          <strong>"Pink dots are a guess. "</strong>
          "They mark a stretch that the shadow didn't explain. To correct any wire, pick its "
          "thumbnail."
        </p>
        <p>
          <strong>"Touch up a shadow "</strong>
          "with a stroke that meets it. If both ends do, it replaces the part between them, and a "
          "short stroke takes the short way. If just one end does, it replaces the shorter "
          "side, which lengthens the shadow or swings its end. "
          "Go on until Done or Escape."
        </p>
        <p>
          <strong>"Hook wires together "</strong>
          "by beginning or ending a line on an earlier one, from any side. If a line should only "
          "pass in front, unhook that end."
        </p>
        <p>
          <strong>"Close a ring "</strong>
          "by ending a line where it began. Its two ends then meet from every side, whatever its "
          "shadow. If you meant one turn of a spring, choose Open the ring, while the line waits "
          "for its shadow or from its thumbnail."
        </p>
        <p>
          <strong>"A blue ring is a loose end. "</strong>
          "When a wire changes, what hangs on it slides to stay hooked, or else comes loose and "
          "stays where it was. To free the end, unhook it, or touch up or redraw its wire's shadow."
        </p>
        <p>
          <strong>"My sculptures "</strong>
          "keeps yours when you start over, or change one that you're visiting, and when you undo "
          "or redo either. It also keeps one that another tab saved, if this tab saves over it."
        </p>
        <p>
          <strong>"To walk with the pencil in hand, "</strong>
          "drag with the right button, with Shift or with two fingers."
        </p>
      </div>
      <shortcuts.Sheet class="wide-only" commands={Command.all.map(command => command.shortcut())}/>
    </div>
  </dialog.Dialog>
}
