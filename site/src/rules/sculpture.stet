// A sculpture is its wires, in the order that they were drawn. The claims here say what adding,
// correcting or removing one does to the rest.
import vectors { vec2 }
import ./rehooking { has_shape_of, only_came_loose, stayed_slid_or_came_loose }
import ./sketch { End, Hook, Sketch }
import ./space { Place, Point }
import ./viewpoint { Viewpoint }
import ./wire { Wire }

// A wire keeps its number when others are removed. It's frozen so that copies of a sculpture, such
// as those that Undo keeps, can share it.
pub data Piece { key number: Int, wire: Frozen<Wire> }

// Every wire is matched again when a sculpture is opened, so this keeps that quick.
pub const most_wires = 60

pub type Sculpture {
  pub readonly pieces: List<Piece>,

  // The number of the wire that was last drawn or corrected.
  pub readonly latest: Int?,
}
  claim @pieces.size <= most_wires
  // A number names just one wire.
  claim every later in 0..@pieces.size {
    every earlier in 0..later { @pieces[earlier].number != @pieces[later].number }
  }
  // A hooked end touches the wire that it names, which is an earlier one.
  claim every at, piece in @pieces { is_hung(piece.wire.value, @pieces[..at]) }
  // No wire is under the clouds. One is 7.5 thick, so it still shows when its middle is this low.
  claim every piece in @pieces {
    every place in piece.wire.places { place.y >= -2.0 }
  }
  // A correction relies on this, since it checks the later wires' hooks again.
  claim every at, piece in @pieces {
    piece.wire.sketch.can_float() and holds_both(@pieces[..at], piece.wire.sketch)
  }

spec fn is_hung(hung: Wire, earlier: [Piece]) -> Bool {
  (drawn, places) = (hung.sketch, hung.places)
  (if drawn.start_hook?.number is some(number) { touches(earlier, number, places[0]) })
    and (if drawn.end_hook?.number is some(number) {
      touches(earlier, number, places[places.size - 1])
    })
}

spec fn touches(pieces: [Piece], number: Int, end: Place) -> Bool {
  any piece in pieces { piece.number == number and passes_by(piece.wire.places, end) }
}

spec fn passes_by(places: [Place], end: Place) -> Bool {
  any at in 1..places.size {
    any share: F64 {
      0.0 <= share <= 1.0 and (places[at - 1].mix(places[at], share) - end).length() <= 1.5
    }
  }
}

// An end is rounded to the strokes' grid, which at the greatest depth moves it by up to 1.33.
const hook_play = 1.5

pub fn has(pieces: [Piece], number: Int) -> Bool { pieces.any(piece => piece.number == number) }

fn is_on(places: [Place], end: Place) -> Bool {
  claim if result { passes_by(places, end) }

  for at in 1..places.size {
    (start, along) = (places[at - 1], places[at] - places[at - 1])
    beside = (end - start).dot(along) / max(along.length_squared(), 1e-12)
    share = if beside >= 1.0 { 1.0 } else if beside >= 0.0 { beside } else { 0.0 }
    if (start.mix(places[at], share) - end).length() <= hook_play { return true }
  }

  false
}

// Whether an end that's drawn at this point would be on its hook's wire, if it has one.
pub fn holds(pieces: [Piece], from: Viewpoint, point: Point, wanted: Hook?) -> Bool {
  some(Hook { number: some(number), depth }) = wanted else return true
  end = from.place(point, depth)
  pieces.any(piece => piece.number == number and is_on(piece.wire.places, end))
}

pub spec fn holds_both(pieces: [Piece], drawn: Sketch) -> Bool {
  require drawn.line.size() >= 2

  holds(pieces, drawn.from, drawn.point_at(:start), drawn.start_hook)
    and holds(pieces, drawn.from, drawn.point_at(:end), drawn.end_hook)
}

pub fn Sculpture.new() -> Sculpture { Sculpture { pieces: [], latest: none } }

pub fn Sculpture.is_empty(self) -> Bool { @pieces.is_empty() }
pub fn Sculpture.is_full(self) -> Bool { @pieces.size == most_wires }

pub fn Sculpture.next_number(self) -> Int { (@pieces.map(piece => piece.number).max() else 0) + 1 }

pub fn Sculpture.can_add(self, number: Int, drawn: Sketch) -> Bool {
  not @is_full()
    and not has(@pieces, number)
    and drawn.line.size() >= 2
    and drawn.can_float()
    and holds(@pieces, drawn.from, drawn.point_at(:start), drawn.start_hook)
    and holds(@pieces, drawn.from, drawn.point_at(:end), drawn.end_hook)
}

pub fn Sculpture.add(edit self, number: Int, drawn: Sketch) {
  require @can_add(number, drawn)

  // A new wire never moves an earlier one.
  claim @pieces.size == old @pieces.size + 1
  claim every at, piece in old @pieces { identical(@pieces[at], piece) }
  claim ends_with(@pieces, number, drawn)

  @pieces.push(Piece { number, wire: Frozen.of(Wire(drawn)) })
  @latest = number
}

// This does nothing if there's no such wire.
pub fn Sculpture.remove(edit self, number: Int) {
  // That wire goes, and what hung on it comes loose. No other is lost, moved or put out of order.
  spec before = old @pieces
  claim not has(@pieces, number)
  claim if before.find_where(piece => piece.number == number) is some(gone) {
    @pieces.size == before.size - 1
      and every at, piece in @pieces { only_came_loose(before[skip(at, gone)], piece, number) }
  } else {
    identical(@pieces, before)
  }

  gone = @pieces.find_where(piece => piece.number == number) else return
  var rest = @before(number)
  for later in gone + 1..@pieces.size {
    invariant rest.pieces.size == later - 1
    invariant every at in 0..later - 1 {
      only_came_loose(@pieces[skip(at, gone)], rest.pieces[at], number)
    }

    piece = rehooking.after_removal(@pieces[later], number)
    proof holds_without(@pieces[..later], gone, rest.pieces, @pieces[later], piece)
    rest.push(piece)
  }

  rest.latest = if @latest == number { rest.pieces.last()?.number } else { @latest }
  self = rest
}

// Where the wire at this position was, before the one at `gone` was removed.
spec fn skip(at: Int, gone: Int) -> Int {
  if at < gone { at } else { at + 1 }
}

proof fn holds_without(before: [Piece], gone: Int, rest: [Piece], was: Piece, now: Piece) {
  require 0 <= gone < before.size, rest.size == before.size - 1
  require holds_both(before, was.wire.sketch), only_came_loose(was, now, before[gone].number)
  require every at, piece in rest {
    piece.number == before[skip(at, gone)].number and has_shape_of(before[skip(at, gone)], piece)
  }

  claim holds_both(rest, now.wire.sketch)

  prove every at, piece in before {
    at == gone
      or (piece.number == rest[if at < gone { at } else { at - 1 }].number
        and has_shape_of(piece, rest[if at < gone { at } else { at - 1 }]))
  }
}

fn Sculpture.push(edit self, piece: Piece) {
  proved require not @is_full() and not has(@pieces, piece.number)
  proved require piece.wire.sketch.can_float() and holds_both(@pieces, piece.wire.sketch)
  claim identical(@pieces, old @pieces + [piece])

  @pieces.push(piece)
}

// Adds a wire, in the place of any that has the same number. That's how one is corrected.
pub fn Sculpture.put(edit self, number: Int, drawn: Sketch) {
  spec before = old @pieces
  claim @pieces.size == if has(before, number) { before.size } else { before.size + 1 }
  claim any piece in @pieces {
    piece.number == number and identical(piece.wire.sketch, drawn)
  }

  claim every at, piece in before {
    @pieces[at].number == piece.number
      and (piece.number == number or stayed_slid_or_came_loose(piece, @pieces[at], @pieces[..at]))
  }

  // No other wire changes, unless it hangs on one that has moved.
  claim every at, piece in before { piece.number == number or is_spared(before, @pieces, at) }

  at = @pieces.find_where(piece => piece.number == number) else return @add(number, drawn)
  var rebuilt = @before(number)
  rebuilt.add(number, drawn)

  // A wire only hangs on earlier ones, so those have all settled by the time that its turn comes.
  for later in at + 1..@pieces.size {
    invariant rebuilt.pieces.size == later and identical(rebuilt.pieces[at].wire.sketch, drawn)
    invariant every done in 0..later { rebuilt.pieces[done].number == @pieces[done].number }
    invariant every done in 0..later {
      done == at
        or stayed_slid_or_came_loose(@pieces[done], rebuilt.pieces[done], rebuilt.pieces[..done])
    }

    invariant every done in 0..later { done == at or is_spared(@pieces, rebuilt.pieces, done) }

    proof still_holds(@pieces[..later], rebuilt.pieces, @pieces[later].wire.sketch)
    rebuilt.push_rehooked(@pieces[later])
  }

  self = rebuilt
}

spec fn is_spared(before: [Piece], after: [Piece], at: Int) -> Bool {
  require 0 <= at < before.size, at < after.size

  identical(after[at], before[at])
    or hangs_on_moved(before[at].wire.sketch, before[..at], after[..at])
}

spec fn hangs_on_moved(drawn: Sketch, before: [Piece], after: [Piece]) -> Bool {
  require before.size == after.size

  any at, holder in before {
    drawn.hangs_on(holder.number) and not identical(after[at].wire.places, holder.wire.places)
  }
}

proof fn still_holds(before: [Piece], after: [Piece], drawn: Sketch) {
  require before.size == after.size, drawn.line.size() >= 2, holds_both(before, drawn)
  require every at, piece in before { after[at].number == piece.number }
  claim holds_both(after, drawn) or hangs_on_moved(drawn, before, after)
}

fn Sculpture.push_rehooked(edit self, piece: Piece) {
  proved require not @is_full() and not has(@pieces, piece.number) and piece.wire.sketch.can_float()
  spec size = old @pieces.size
  claim @pieces.size == size + 1 and identical(@pieces[..size], old @pieces[..])
  claim stayed_slid_or_came_loose(piece, @pieces[size], old @pieces)
  claim if holds_both(old @pieces, piece.wire.sketch) { identical(@pieces[size], piece) }

  @push(rehooking.after_correction(piece, self))
}

spec fn ends_with(pieces: [Piece], number: Int, drawn: Sketch) -> Bool {
  pieces.last() is some(piece) and piece.number == number and identical(piece.wire.sketch, drawn)
}

pub fn Sculpture.piece(self, number: Int) -> Piece? {
  @pieces.first_where(piece => piece.number == number)
}

// The wires that were drawn before this one. That's all of them if there's no such wire yet.
pub fn Sculpture.before(self, number: Int) -> Sculpture {
  size = @pieces.find_where(piece => piece.number == number) else @pieces.size
  Sculpture { pieces: @pieces[..size], latest: none }
}

pub fn Sculpture.make_latest(edit self, number: Int) { @latest = number }

pub fn Sculpture.latest_piece(self) -> Piece? { @piece(try @latest) }

// This is a blank one if the sculpture is empty.
pub fn Sculpture.latest_sketch(self) -> Sketch { @latest_piece()?.wire.sketch else Sketch {} }

pub fn Sculpture.places(self) -> List<Place> { @pieces.flat_map(piece => piece.wire.places) }

// The middle of the box around it. An empty one's is straight ahead of the sketcher.
pub fn Sculpture.middle(self, from: Viewpoint) -> Place {
  places = @places()
  var low = places.first() else return from.place(vec2(0.0, 0.0), sketch.usual_depth)
  var high = low
  for place in places { (low, high) = (low.min(place), high.max(place)) }
  low.mix(high, 0.5)
}
