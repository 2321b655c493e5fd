// Shows which end of a wire is which, for as long as there's an offer to unhook it.
import ../rules/sketch { End }
import ../rules/space { Point }
import ../state/screen

pub view EndTag(end: End, point: Point) {
  pixel = screen.size.pixel_at(point)

  <span
    class="end-tag"
    class.is-start={end == :start}
    style.left="{pixel.x}px"
    style.top="{pixel.y}px"
    aria-hidden="true"
  >
    <span>"its {end.name}"</span>
  </span>
}
