// A sculpture is its wires, in the order that they were drawn.
import ./sketch { Sketch }
import ./wire { Wire }

// A wire keeps its number when others are removed. It's frozen so that copies of a sculpture, such
// as those that Undo keeps, can share it.
pub data Piece { key number: Int, wire: Frozen<Wire> }

pub type Sculpture { pub readonly pieces: List<Piece> }

pub fn Sculpture.new() -> Sculpture { Sculpture { pieces: [] } }

pub fn Sculpture.is_empty(self) -> Bool { @pieces.is_empty() }

pub fn Sculpture.next_number(self) -> Int { (@pieces.last()?.number else 0) + 1 }

pub fn Sculpture.add(edit self, drawn: Sketch) {
  require drawn.line.size() >= 2

  @pieces.push(Piece { number: @next_number(), wire: Frozen.of(Wire(drawn)) })
}
