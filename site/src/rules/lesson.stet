// The demonstration that plays in an empty sky, as a function of time.
import math { tau }
import vectors { vec3 }
import ./draft { Draft, Step }
import ./examples
import ./orbit { Stride }
import ./scene { Scene }
import ./sculpture { Sculpture }
import ./sketch { Sketch }
import ./space { eased, mix }
import ./stroke { Stroke }
import ./viewpoint { home }

pub table Part | words: Str        | seconds: F64 {
  line         | "Draw a line"     | 3.0
  shadow       | "Draw its shadow" | 5.5
  walk         | "Walk around it"  | 7.5
}

// It opens part way through the shadow, where one still picture explains the most.
pub const opening_seconds = 6.8

// The rays show for this share of the shadow's part before the pen sets off.
const pause = 0.2

pub type Lesson { finished: Sculpture }

pub fn Lesson.new() -> Lesson {
  spring = examples.curve(:copper, share => {
    angle = mix(-0.25, 2.75, share) * tau
    vec3(
      mix(-250.0, 190.0, share) + 62.0 * angle.cos(),
      330.0 + 95.0 * angle.sin(),
      -125.0 * angle.cos(),
    )
  })

  var finished = Sculpture()
  finished.add(1, spring.sketched(home, finished))
  Lesson { finished }
}

// The part that's playing, and the share of it that has gone.
pub fn part_at(seconds: F64) -> (Part, F64) {
  var left = seconds.floor_mod(Part.all.sum(part => part.seconds))
  for part in Part.all {
    if left < part.seconds { return (part, left / part.seconds) }
    left -= part.seconds
  }

  (:walk, 1.0)
}

pub fn Lesson.scene_at(self, seconds: F64) -> Scene {
  drawn = @finished.latest_sketch()
  (part, share) = part_at(seconds)
  match part {
    :line => drafting(:drawing_line(Stroke()), Sketch {
      ..drawn,
      line: start_of(drawn.line, share),
      shadow: Stroke(),
    })
    :shadow => drafting(:drawing_shadow, Sketch {
      ..drawn,
      shadow: start_of(drawn.shadow, (share - pause) / (1.0 - pause)),
    })
    :walk => Scene {
      from: orbit.walk(home, @finished.middle(home), Stride { left: eased(share) * tau }),
      work: @finished,
    }
  }
}

fn drafting(step: Step, drawn: Sketch) -> Scene {
  Scene { draft: Draft { kind: :new_line, number: 1, sketch: drawn, step } }
}

fn start_of(whole: Stroke, share: F64) -> Stroke {
  Stroke.through(whole.points[..(share * F64(whole.size())).to_int_clamped(0, whole.size())])
}
