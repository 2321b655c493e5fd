// Finds the spots on a sculpture that the end of a line could hook onto.
import ./sculpture { Piece, Sculpture, holds }
import ./sketch { Hook }
import ./space { Point }
import ./span { has_room, is_afloat }
import ./stroke
import ./viewpoint { Viewpoint, is_in_picture, project }

// An end that's drawn this close to an earlier wire hooks onto it.
const hook_range = 14.0

// A spot on a wire that another could hook onto, and where that shows in the picture.
pub data Perch { point: Point, hook: Hook }

pub fn best_near(work: Sculpture, from: Viewpoint, point: Point) -> Perch? {
  claim if result is some(perch) { holds(work.pieces, from, perch.point, perch.hook) }

  // Depth counts for a little, so that where two wires cross, the one in front is chosen.
  found = work.pieces.flat_map(piece => on_wire(piece, from, point))
  found
    .sorted_by(perch => (perch.point - point).length() + perch.hook.depth / 100.0)
    .map(perch => Perch { ..perch, point: stroke.on_grid(perch.point) })
    .first_where(perch => {
      is_in_picture(perch.point)
        and has_room(from, perch.point)
        and can_take(work, from, perch.point, perch.hook)
    })
}

// Each link that passes within range of the point gives one, where it's closest.
pub fn on_wire(piece: Piece, from: Viewpoint, point: Point) -> List<Perch> {
  claim every perch in result { perch.hook.number == piece.number }

  places = piece.wire.places
  var found = List<Perch>()
  for at in 1..places.size {
    place = from.pick_between(places[at - 1], places[at], point) else continue
    local = from.to_local(place)
    (seen, depth) = (project(local), span.any_depth.closest(local.z))

    // A wire that's at the least or the greatest depth may be rounded to just beyond it.
    if (seen - point).length() <= hook_range and depth.is_near(local.z, 1e-6) {
      found.push(Perch { point: seen, hook: Hook { number: piece.number, depth } })
    }
  }

  found
}

// Whether an end that's drawn at this point would be on the hook's wire, and above the clouds.
pub fn can_take(work: Sculpture, from: Viewpoint, point: Point, hook: Hook) -> Bool {
  is_afloat(from.place(point, hook.depth)) and holds(work.pieces, from, point, hook)
}
