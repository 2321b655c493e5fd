// Sculptures to look at. Each is flattened into lines and shadows and then matched like any other,
// so they show what the page can really do.
import math { pi, tau }
import vectors { vec3 }
import ./draft
import ./sculpture { Sculpture }
import ./sketch { Metal, Sketch }
import ./space { Angle, Place, mix }
import ./stroke { Stroke }
import ./viewpoint { Viewpoint }

pub table Example | title: Str {
  balloon         | "A balloon"
  teacup          | "A cup of tea"
  knot            | "A knot"
}

pub data Curve { metal: Metal, places: List<Place> }

const lookout = Viewpoint { eye: vec3(0.0, 520.0, -860.0), heading: Angle(0.0), tilt: Angle(0.29) }

pub fn Example.build(self) -> Sculpture {
  var work = Sculpture()
  for shape in @curves() { work.add(work.next_number(), shape.sketched(lookout, work)) }
  work
}

// What a steady hand would draw, to add this curve to a sculpture.
pub fn Curve.sketched(self, from: Viewpoint, work: Sculpture) -> Sketch {
  points = @places.filter_map(place => from.see(place))
  var drawn = Sketch { from, metal: @metal }
  draft.begin_line(edit drawn, work, points[0])
  for point in points { drawn.line.draw_to(point) }
  draft.end_line(edit drawn, work, points[points.size - 1])
  drawn.shadow = Stroke.through(@places.filter_map(place => from.see(drawn.light.shadow_of(place))))
  drawn
}

// `place_at` is given each share of the way along, from 0 to 1.
pub fn curve(metal: Metal, place_at: fn(F64) -> Place) -> Curve {
  Curve { metal, places: List.filled_by(1001, step => place_at(F64(step) / 1000.0)) }
}

// A place on a level circle around the middle of the world.
fn around(angle: F64, radius: F64, height: F64) -> Place {
  vec3(radius * angle.cos(), height, radius * angle.sin())
}

fn Example.curves(self) -> List<Curve> {
  match self {
    :balloon => balloon()
    :teacup => teacup()
    :knot => [curve(:brass, share => trefoil(share * tau))]
  }
}

fn balloon() -> List<Curve> {
  basket = curve(:brass, share => {
    rise = min(share * 4.0 / 3.0, 1.0)
    around(share * 4.0 * tau, mix(30.0, 44.0, rise), mix(115.0, 175.0, rise))
  })

  hoops = List.filled_by(3, at => {
    curve([Metal.copper, :verdigris, :copper][at], share => hoop(0.25 + F64(at) * pi / 3.0, share))
  })

  [basket] + hoops
}

// A hoop goes up from the basket's rim, over the top of the balloon, and down to the other side.
fn hoop(angle: F64, share: F64) -> Place {
  sweep = (share - 0.5) * tau
  rise = (1.0 + sweep.cos()) / 2.0
  bulge = 215.0 * sweep.sin() * rise.pow(0.75)
  around(angle, bulge + 44.0 * sweep.sign() * (1.0 - rise).powi(5), mix(175.0, 540.0, rise))
}

fn teacup() -> List<Curve> {
  cup = curve(:verdigris, share => cup_side(share * 7.0))
  handle = curve(:verdigris, share => {
    cup_side(6.0).mix(cup_side(1.97), share)
      + vec3(105.0 * (share * pi).sin(), 32.0 * (share * tau).sin(), 0.0)
  })

  saucer = curve(:brass, share => {
    spread = min(share * 1.5, 1.0)
    around(share * 3.0 * tau - 1.0, mix(110.0, 215.0, spread), mix(135.0, 150.0, spread))
  })

  [cup, handle, saucer, steam(-50.0, 0.0), steam(45.0, 2.0)]
}

fn cup_side(turns: F64) -> Place {
  rise = min(turns / 6.0, 1.0)
  around(turns * tau, 55.0 + 100.0 * (rise * pi / 2.0).sin(), mix(165.0, 350.0, rise))
}

fn steam(x: F64, twist: F64) -> Curve {
  curve(:copper, share => {
    vec3(x, 0.0, 0.0)
      + around(twist + share * 1.7 * tau, mix(14.0, 28.0, share), mix(400.0, 530.0, share))
  })
}

fn trefoil(angle: F64) -> Place {
  across = angle.sin() + 2.0 * (2.0 * angle).sin()
  up = angle.cos() - 2.0 * (2.0 * angle).cos()
  vec3(across * 66.0, 350.0 + up * 60.0, (3.0 * angle).sin() * 115.0 + up * 10.0)
}
