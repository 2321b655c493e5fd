// Depths aren't saved, so a change to the matching can move sculptures that people already have.
// golden/shapes.jsonl has some that the page once saved, with the shapes that they then had.
//
// Add to that file, but never record it again. If a better matching fails here, give saved wires a
// field that keeps the old one for them, as `is_always_tethered` does.
import json { Json }
import vectors { vec3 }
import ./saved { Saved }
import ./sculpture { Sculpture }

// `code` is what follows "#wires=" in a link.
pub data Recording is Json { name: Text, code: Text, wires: List<Shape> }

pub data Shape is Json {
  // The wires that the start and the end hang on, counting from 1. A free end has 0.
  hooks: (Int, Int),

  // Each link is "?" if it's a guess, and "-" if it's solid.
  guesses: Text,

  // These are rounded to a thousandth of a unit.
  places: List<(F64, F64, F64)>,
}

const shapes: [u8] = embed "golden/shapes.jsonl"

pub fn recordings() -> List<Recording> {
  shapes.utf8_lossy().lines().map(line => json.try_decode<Recording>(line) else panic("it's JSON"))
}

// Says how a sculpture differs from the recorded one. It's none if they're the same.
pub fn Recording.change_in(self, opened: Sculpture?) -> Text? {
  work = opened else return "{@name} doesn't open"
  if work.pieces.size != @wires.size { return "{@name} has {work.pieces.size} wires" }
  for at, shape in @wires {
    (wire, name) = (work.pieces[at].wire, "wire {at + 1} of {@name}")
    hooks = (wire.sketch.start_hook?.number else 0, wire.sketch.end_hook?.number else 0)
    if hooks != shape.hooks { return "{name} has other hooks" }
    guesses = wire.guesses.map(is_guess => if is_guess { "?" } else { "-" }).join("")
    if guesses != shape.guesses { return "{name} has the guesses {guesses}" }
    for index, (x, y, z) in shape.places {
      // With the rounding, that's under a hundredth of a unit from where it really was.
      moved = (wire.places[index] - vec3(x, y, z)).length()
      if not (moved <= 0.009) { return "point {index} of {name} has moved by {moved}" }
    }
  }

  none
}

// The line is (650, 190), (760, 420), (710, 260), and the shadow (760, 530), (830, 660), (820,
// 590).
test "a link to a rod that's bent back on itself opens with no guess, and where it always did" {
  rod = recordings()[0]
  work = saved.from_code(rod.code)
  expect work?.pieces[0].wire.percent_guessed() == 0
  expect rod.change_in(work) is none
}

test "a sculpture opens with the shape, the guesses and the hooks that it was saved with" {
  expect recordings().size >= 55
  expect recordings().filter_map(it => it.change_in(saved.from_code(it.code))) == []
}

test "it still has them once it's been saved again" {
  for it in recordings() {
    work = saved.from_code(it.code) else panic("it opens")
    expect it.change_in(Saved.read(json.encode(Saved.of(work)))?.restore()) is none
  }
}
