// "My sculptures", which lists the shelf.
import icons { Icon }
import storage
import widgets/dialog
import ../rules/miniature { Strand, side }
import ../rules/shelved { Shelved }
import ../state/gallery
import ../state/own
import ../state/pencil
import ../state/saving
import ../state/shelf
import ./metal_line { MetalLine }

pub view ShelfList(on.close) {
  var keys = shelf.keys()
  live other_tabs = storage.watch(shelved.key_prefix, on.outside_change: read_again())

  fn read_again() { @keys = shelf.keys() }

  action delete(key: Text, name: Text) {
    skip if running

    if not await shelf.delete(key, name) { return }
    saving.retry(own.work)
    read_again()
    Window.focus("close-shelf")
  }

  <dialog.Dialog class="shelf" aria-label="My sculptures" on.close={on.close()}>
    <header>
      <h2>"My sculptures"</h2>
      <button type="button" id="close-shelf" on.click={on.close()}>"Close"</button>
    </header>
    <p class="muted">
      if @keys.is_empty() { "The shelf is empty. " }
      "When you start over, or change a sculpture that you're visiting, the one that you had is "
      "kept here, in this browser."
    </p>
    if pencil.has_draft and not @keys.is_empty() {
      <p>
        "To visit one, first finish "
        if pencil.is_touching_up {
          "touching up."
        } else {
          "or discard the wire that you're drawing."
        }
      </p>
    }
    <ul aria-label="The shelf, newest first">
      for key in @keys {
        <Entry stored_at={key} on.visit={on.close()} on.delete={delete(key, value)}/>
      }
    </ul>
  </dialog.Dialog>
}

// `on.delete` is sent what to call the entry.
view Entry(stored_at: Str, on.visit, on.delete: Text) {
  var found = shelf.read(stored_at)
  live size = @found?.sculpture.wires.size.with_noun("wire", "wires")
  live name = if @size is some(wires) { "the sculpture of {wires}" } else { "the damaged one" }

  fn visit(entry: Shelved) {
    work = entry.sculpture.restore() else panic("it was checked when it was read")
    gallery.visit("From your shelf", work)
    on.visit()
  }

  <li>
    if @found is some(entry) {
      <button type="button" class="entry" disabled={pencil.has_draft} on.click={visit(entry)}>
        <Picture strands={entry.picture}/>
        {@size else ""}
      </button>
    } else {
      <p class="entry">
        <Icon name={icons.triangle_alert}/>"This one is damaged, and can't be opened."
      </p>
    }
    <button
      type="button"
      class="ghost small"
      aria-label="Delete {@name}"
      on.click={on.delete(@name)}
    >
      <Icon name={icons.trash_2}/>"Delete"
    </button>
  </li>
}

view Picture(strands: [Strand]) {
  <svg class="picture" viewBox="0 0 {side} {side}" aria-hidden="true">
    for at, strand in strands key at {
      <MetalLine points={strand.points()} metal={strand.metal}/>
    }
  </svg>
}
