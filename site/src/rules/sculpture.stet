// A sculpture is its wires, in the order that they were drawn.
import vectors { vec3 }
import ./sketch { Hook, Sketch }
import ./space { Place, Point }
import ./viewpoint { Depth, Viewpoint }
import ./wire { Wire }

// A wire keeps its number when others are removed. It's frozen so that copies of a sculpture, such
// as those that Undo keeps, can share it.
pub data Piece { key number: Int, wire: Frozen<Wire> }

pub type Sculpture { pub readonly pieces: List<Piece> }

pub fn Sculpture.new() -> Sculpture { Sculpture { pieces: [] } }

pub fn Sculpture.is_empty(self) -> Bool { @pieces.is_empty() }

pub fn Sculpture.next_number(self) -> Int { (@pieces.last()?.number else 0) + 1 }

pub fn Sculpture.add(edit self, drawn: Sketch) {
  require drawn.line.size() >= 2

  @pieces.push(Piece { number: @next_number(), wire: Frozen.of(Wire(drawn)) })
}

pub fn Sculpture.places(self) -> List<Place> { @pieces.flat_map(piece => piece.wire.places) }

// The middle of the box around it. An empty one's is where a first wire is likely to hang.
pub fn Sculpture.middle(self) -> Place {
  places = @places()
  var low = places.first() else return vec3(0.0, 215.0, 0.0)
  var high = low
  for place in places { (low, high) = (low.min(place), high.max(place)) }
  low.mix(high, 0.5)
}

// An end that's drawn this close to an earlier wire hooks onto it.
const hook_range = 14.0

// A spot on a wire that another could hook onto, and where that shows in the picture.
pub data Perch { point: Point, hook: Hook }

pub fn Sculpture.perch_near(self, from: Viewpoint, point: Point) -> Perch? {
  var found = List<Perch>()
  for piece in @pieces {
    for place in piece.wire.places {
      seen = from.see(place) else continue
      if (seen - point).length() > hook_range { continue }
      depth = Depth.of(from.to_local(place).z) else continue
      found.push(Perch { point: seen, hook: Hook { number: piece.number, depth } })
    }
  }

  // Depth counts for a little, so that where two wires cross, the one in front is chosen.
  found.min_by(perch => (perch.point - point).length() + perch.hook.depth / 50.0)
}
