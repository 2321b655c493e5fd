// Cuts a wire, or its shadow, into the stretches that are painted in one way.
import ../rules/space { Place, Point }
import ../rules/viewpoint { Viewpoint, focal_length }

// A place as it shows in the picture. `scale` is how large a unit of the world looks there.
pub data Dot { point: Point, scale: F64, place: Place }

pub data Stretch { is_guess: Bool, dots: List<Dot> }

pub fn Dot.of(from: Viewpoint, place: Place) -> Dot? {
  Dot { point: try from.see(place), scale: focal_length / from.to_local(place).z, place }
}

// A stretch ends where the wire turns from solid to guess or back, or passes behind the eye.
pub fn stretches(from: Viewpoint, places: [Place], guesses: [Bool]) -> List<Stretch> {
  dots = places.map(place => Dot.of(from, place))
  var found = List<Stretch>()
  for at, is_guess in guesses {
    (some(start), some(end)) = (dots[at], dots[at + 1]) else continue
    if at > 0 and dots[at - 1] is not none and guesses[at - 1] == is_guess {
      found[found.size - 1].dots.push(end)
    } else {
      found.push(Stretch { is_guess, dots: [start, end] })
    }
  }

  found
}

pub fn Stretch.middle(self) -> Dot { @dots[@dots.size / 2] }

pub fn points_of(dots: [Dot]) -> List<Point> { dots.map(dot => dot.point) }
