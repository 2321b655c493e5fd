// A thumbnail of each wire, which opens a menu of what can be done with it.
import icons { Icon }
import widgets/menus { MenuItem }
import ../rules/sculpture { Piece }
import ../rules/sketch { End, Sketch }
import ../rules/space
import ../state/camera
import ../state/pencil
import ../state/studio
import ./end_tag { EndTag }
import ./metal_line { MetalLine }

pub view WireList() {
  <ul aria-label="Wires">
    for piece in studio.work.pieces {
      <li><WireMenu piece={piece}/></li>
    }
  </ul>
}

view WireMenu(piece: Piece) {
  live percent = piece.wire.percent_guessed()
  live loose = piece.wire.sketch.loose_ends()

  <menus.Menu
    class="glass tile"
    aria-label="Wire {piece.number}"
    aria-description={if @loose.is_empty() { none } else { "It has a loose end." }}
    disabled={pencil.has_draft}
  >
    view label() {
      <span class="number">{piece.number}</span>
      <Thumbnail drawn={piece.wire.sketch} ringed={@loose}/>
      if not @loose.is_empty() { <span class="loose">"loose"</span> }
      if @percent > 0 { <small>"{@percent}% guess"</small> }
    }
    <MenuItem on.click={camera.return_to(piece.wire.sketch)}>
      <Icon name={icons.scan_eye}/>"See it as drawn"
    </MenuItem>
    if piece.wire.sketch.shadow.size() > 0 {
      <MenuItem on.click={pencil.touch_up(piece)}>
        <Icon name={icons.brush}/>"Touch up its shadow"
      </MenuItem>
    }
    <MenuItem on.click={pencil.redraw_shadow(piece)}>
      <Icon name={icons.pencil}/>"Redraw its shadow"
    </MenuItem>
    for end in piece.wire.sketch.held_ends() {
      <MenuItem on.click={studio.unhook(piece, end)}>
        <Thumbnail drawn={piece.wire.sketch} ringed={[end]}/>"Unhook its {end.name}"
      </MenuItem>
      if camera.from.see(piece.wire.place_at(end)) is some(point) {
        <EndTag end={end} point={point}/>
      }
    }
    if piece.wire.sketch.is_ring {
      <MenuItem on.click={studio.open_ring(piece)}>
        <Icon name={icons.loader_circle}/>"Open the ring"
      </MenuItem>
    }
    <MenuItem on.click={studio.remove(piece.number)}>
      <Icon name={icons.trash_2}/>"Remove it"
    </MenuItem>
  </menus.Menu>
}

view Thumbnail(drawn: Sketch, ringed: [End]) {
  points = drawn.line.points
  (low, high) = space.bounds(points) else return
  (middle, size) = (low.mix(high, 0.5), max((high - low).max_abs_component(), 1.0))

  <svg
    class="thumbnail"
    viewBox="{middle.x - size * 0.6} {middle.y - size * 0.6} {size * 1.2} {size * 1.2}"
    aria-hidden="true"
  >
    <MetalLine points={points} metal={drawn.metal}/>
    for end in ringed {
      <circle cx={drawn.point_at(end).x} cy={drawn.point_at(end).y} r={size * 0.14}/>
    }
  </svg>
}
