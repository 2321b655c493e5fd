// All that the picture shows at one moment.
import ./draft { Draft }
import ./sculpture { Piece, Sculpture }
import ./space { Point }
import ./sun { Sun }
import ./viewpoint { Viewpoint }

pub data Scene {
  from: Viewpoint = viewpoint.home,
  light: Sun = sun.morning,
  work: Sculpture = Sculpture(),
  draft: Draft? = none,

  // Where the pen would hook on, if it began or ended a line now.
  perch: Point? = none,

  // Where the line would close into a ring, if it ended now.
  joint: Point? = none,
  marks_loose_ends: Bool = true,
}

// A wire whose shadow is being redrawn is shown only as its draft.
pub fn Scene.pieces(self) -> List<Piece> {
  hidden = if @draft is some(it) and it.kind == :redrawn_shadow { it.number } else { none }
  @work.pieces.filter(piece => piece.number != hidden)
}
