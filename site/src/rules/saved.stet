// A sculpture as it's kept in the browser or in a link. Only what was drawn is saved. The depths
// are worked out again and each hook is checked against its wire, so even a link that was written
// by hand can't break a wire's rules.
import codec
import json { Json }
import vectors { vec2, vec3 }
import ./rehooking
import ./sculpture { Sculpture, most_wires }
import ./sketch { Hook, Metal, Sketch, is_loop }
import ./space { Angle }
import ./span { is_afloat }
import ./stroke { Stroke, grid }
import ./sun { Height, Sun }
import ./viewpoint { Depth, Viewpoint, can_stand_at, nearest }

// `latest` is a position in the list of wires, and is left out if it's the last.
pub data Saved is Json { wires: List<SavedWire> = [], latest: u8? = none }

pub type Radians = F64 where -7.0 <= it <= 7.0

pub data SavedWire is Json {
  eye: (F64, F64, F64),
  heading: Radians,
  tilt: Radians,
  sun: (Radians, Height),
  line: SavedStroke,
  shadow: SavedStroke?,
  metal: Metal,
  start: SavedHook?,
  end: SavedHook?,
  depth: Depth,
  is_always_tethered: Bool = true,

  // The depth of an end that has come loose, which then has no hook above.
  loose_start: Depth? = none,
  loose_end: Depth? = none,

  // This is left out if the wire's number comes straight after that of the one before.
  number: u32? = none,

  // This is left out for an open wire, so one that was saved before there were rings stays open.
  is_ring: Bool? = none,
}

// `wire` is a position in the list of wires.
pub data SavedHook is Json { wire: u8, depth: Depth }

// The first point, in steps of the grid, and then two bytes for each move across and down.
pub data SavedStroke is Json { x: i32, y: i32, moves: List<u8> }

const no_move = 128

// A sculpture as text that's safe in an address.
pub fn to_code(work: Sculpture) -> Text { codec.base64_url(json.encode(Saved.of(work))) }

pub fn from_code(code: Str) -> Sculpture? {
  bytes = try codec.from_base64(code)
  (try json.try_decode<Saved>(try bytes.utf8())).restore()
}

pub fn Saved.of(work: Sculpture) -> Saved {
  var kept = Saved {}, previous = 0
  for at, piece in work.pieces {
    number = if piece.number == previous + 1 { none } else { u32.of(piece.number) }
    kept.wires.push(SavedWire { ..save_wire(piece.wire.sketch, work), number })
    if piece.number == work.latest and at < work.pieces.size - 1 { kept.latest = u8(at) }
    previous = piece.number
  }

  kept
}

fn save_wire(drawn: Sketch, work: Sculpture) -> SavedWire {
  SavedWire {
    eye: (drawn.from.eye.x, drawn.from.eye.y, drawn.from.eye.z),
    heading: drawn.from.heading.radians,
    tilt: drawn.from.tilt.radians,
    sun: (drawn.light.bearing, drawn.light.height),
    line: save_stroke(drawn.line) else panic("a wire has a line"),
    shadow: save_stroke(drawn.shadow),
    metal: drawn.metal,
    start: save_hook(drawn.start_hook, work),
    end: save_hook(drawn.end_hook, work),
    depth: drawn.likely_depth,
    is_always_tethered: drawn.is_always_tethered,
    loose_start: loose_depth(drawn.start_hook),
    loose_end: loose_depth(drawn.end_hook),
    is_ring: if drawn.is_ring { true } else { none },
  }
}

fn save_hook(held: Hook?, work: Sculpture) -> SavedHook? {
  hook = try held
  number = try hook.number
  at = work.pieces.find_where(piece => piece.number == number) else panic("a hook is on a wire")
  SavedHook { wire: u8(at), depth: hook.depth }
}

fn loose_depth(held: Hook?) -> Depth? {
  if held is some(hook) and hook.is_loose() { hook.depth } else { none }
}

fn save_stroke(drawn: Stroke) -> SavedStroke? {
  first = try drawn.points.first()
  var moves = List<u8>()
  for at in 1..drawn.size() {
    move = drawn.points[at] - drawn.points[at - 1]
    moves.extend([u8(no_move + grid_steps(move.x)), u8(no_move + grid_steps(move.y))])
  }

  SavedStroke { x: i32(grid_steps(first.x)), y: i32(grid_steps(first.y)), moves }
}

fn grid_steps(length: F64) -> Int {
  (length * grid).to_int() else panic("a point is on the grid")
}

// Returns none unless the text holds a sculpture that could have been drawn.
pub fn Saved.read(text: Str) -> Saved? {
  found = try json.try_decode<Saved>(text)
  if found.can_restore() { found } else { none }
}

// This is quick, since it matches no wires.
pub fn Saved.can_restore(self) -> Bool { @sketches() is not none }

pub fn Saved.restore(self) -> Sculpture? {
  var work = Sculpture()
  numbers = @numbers()
  for at, drawn in try @sketches() { work.add(numbers[at], rehooking.on_opening(drawn, work)) }
  if @latest is some(at) { work.make_latest(numbers[at]) }
  work
}

// These always go up, whatever a link says, so no two wires share one.
fn Saved.numbers(self) -> List<Int> {
  var numbers = List<Int>()
  for kept in @wires {
    numbers.push(max((numbers.last() else 0) + 1, Int(kept.number else 0)))
  }

  numbers
}

fn Saved.sketches(self) -> List<Sketch>? {
  if @wires.size > most_wires or (@latest is some(at) and at >= @wires.size) { return none }
  numbers = @numbers()
  var found = List<Sketch>()
  for at, kept in @wires {
    if [kept.start, kept.end].any(hook => hook is some(it) and it.wire >= at) { return none }
    drawn = try kept.restore(numbers)
    if not drawn.can_float() { return none }
    found.push(drawn)
  }

  found
}

fn SavedWire.restore(self, numbers: [Int]) -> Sketch? {
  eye = vec3(@eye.0, @eye.1, @eye.2)
  if not can_stand_at(eye) { return none }
  from = Viewpoint { eye, heading: Angle(@heading), tilt: Angle(@tilt) }

  // An old line may run on to where there's no room above the clouds, and the pen now stops.
  line = (try @line.restore()).keeping(point => is_afloat(from.place(point, nearest)))
  if line.size() < 2 { return none }
  end_hook = @end?.restore(numbers) else @loose_end.map(loose_at)
  is_ring = @is_ring == true
  if is_ring and not (is_loop(line) and end_hook is none) { return none }
  Sketch {
    from,
    light: Sun(@sun.0, @sun.1),
    line,
    shadow: if @shadow is some(kept) { try kept.restore() } else { Stroke() },
    metal: @metal,
    start_hook: @start?.restore(numbers) else @loose_start.map(loose_at),
    end_hook,
    likely_depth: @depth,
    is_always_tethered: @is_always_tethered,
    is_ring,
  }
}

fn SavedHook.restore(self, numbers: [Int]) -> Hook {
  Hook { number: numbers[@wire], depth: @depth }
}

fn loose_at(depth: Depth) -> Hook { Hook { number: none, depth } }

fn SavedStroke.restore(self) -> Stroke? {
  var point = vec2(F64(@x), F64(@y)) / grid
  var drawn = Stroke.through([point])
  for at in 0..@moves.size - 1 by 2 {
    point += vec2(F64(Int(@moves[at]) - no_move), F64(Int(@moves[at + 1]) - no_move)) / grid
    drawn.add(point)
  }

  // A stroke leaves out any point that it has no room for, or that's outside the picture.
  if @moves.size == (drawn.size() - 1) * 2 { drawn } else { none }
}
