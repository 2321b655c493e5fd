import vectors { vec2, vec3 }
import ./draft
import ./orbit { Stride }
import ./sketch { Sketch }
import ./stroke { Stroke }
import ./viewpoint { home }

const rod = Sketch { line: Stroke.through([vec2(-200.0, -100.0), vec2(200.0, -100.0)]) }

// Wires 2 and 4 are drawn on the rod from its own viewpoint, 3 from above, and 5 stands on 2.
fn posts() -> Sculpture {
  var work = Sculpture()
  work.add(1, rod)
  above = orbit.walk(home, vec3(0.0, 300.0, 0.0), Stride { up: 0.6 })
  for (from, holder, at) in [(home, 0, 5), (above, 0, 30), (home, 0, 55), (home, 1, 10)] {
    foot = from.see(work.pieces[holder].wire.places[at]) else panic("it's ahead")
    var drawn = Sketch { from }
    draft.begin_line(edit drawn, work, foot)
    draft.end_line(edit drawn, work, foot - vec2(30.0, 90.0))
    work.add(work.next_number(), drawn)
  }

  work
}

test "each wire that slid or came loose is named, and only when it happens" {
  var work = posts()
  work.put(1, Sketch { ..rod, likely_depth: 700.0 })
  expect of_correction(posts(), work) == "Wires 2, 4 and 5 slid to stay hooked. Wire 3 came loose."
  moved = copy work
  work.remove(1)
  expect of_correction(moved, work) == "Wires 2 and 4 came loose."
}

test "a correction that moves no other wire is no news" {
  var work = posts()
  work.put(1, Sketch { ..rod, likely_depth: rod.likely_depth + 1.0 })
  expect of_correction(posts(), work) is none
}
