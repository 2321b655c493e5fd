// The sculpture that's on show, which is the sketcher's own or a guest, and the changes to it.
import ../rules/draft
import ../rules/news
import ../rules/sculpture { Piece, Sculpture }
import ../rules/sketch { End, Sketch }
import ./notices
import ./own
import ./reports { Cause }

// A sculpture from elsewhere. Looking at one leaves the sketcher's own as it is.
pub data Guest { title: Text, work: Sculpture }

pub var guest: Guest? = none

pub live work = @guest?.work else own.work
pub live can_undo = @guest is none and own.can_undo
pub live can_redo = @guest is none and own.can_redo

pub fn show(visitor: Guest) { @guest = visitor }
pub fn show_own() { @guest = none }

// Adds a wire, in place of any that has the same number. Returns false if that was refused, because
// the sketcher's own sculpture had to go on the shelf and couldn't.
pub fn put(number: Int, drawn: Sketch) -> Bool {
  var changed = @work
  changed.put(number, drawn)
  change_to(changed)
}

pub fn unhook(piece: Piece, end: End) {
  _ = put(piece.number, draft.unhooked(piece.wire.sketch, end, @work, piece.number))
}

pub fn open_ring(piece: Piece) { _ = put(piece.number, piece.wire.sketch.opened()) }

pub fn remove(number: Int) {
  var changed = @work
  changed.remove(number)
  _ = change_to(changed)
}

// Returns false if that was refused, as `put` does.
pub fn start_over() -> Bool { make_own(Sculpture(), :start_over) }

fn change_to(take changed: Sculpture) -> Bool {
  moves = news.of_correction(@work, changed)
  if @guest is none {
    own.change_to(changed)
  } else if not make_own(changed, :change_to_guest) {
    return false
  }

  if moves is some(text) { notices.show(text, duration: 10s) }
  true
}

fn make_own(take other: Sculpture, cause: Cause) -> Bool {
  is_done = own.swap_for(other, cause)
  if is_done { show_own() }
  is_done
}
