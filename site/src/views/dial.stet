// A little sky to drag the sun around.
import vectors { vec2 }
import ../rules/space { Point }
import ../rules/sun { Sun }
import ../state/camera
import ../state/pencil
import ../state/weather

const radius = 46.0
const box_size = 120.0

pub view Dial() {
  var is_held = false
  live spot = weather.light.on_dial(camera.from.heading.radians) * radius

  fn put_sun(point: Point) {
    pencil.move_sun(Sun.from_dial(point / radius, camera.from.heading.radians))
  }

  fn follow(event: PointerEvent) {
    if @is_held {
      put_sun(vec2(event.x / event.width - 0.5, event.y / event.height - 0.5) * box_size)
    }
  }

  <figure class="glass">
    <svg
      id="dial"
      viewBox="-60 -60 {box_size} {box_size}"
      role="img"
      aria-label="The sun. Drag it, or hold Shift and press an arrow key."
      on.pointerdown={
        @is_held = event.button == 0
        follow(event)
      }
      on.pointermove={follow(event)}
      on.pointerup={@is_held = false}
      on.pointercancel={@is_held = false}
    >
      <radialGradient id="dome">
        <stop offset="0" stop-color="#3f6fbc"/>
        <stop offset="0.6" stop-color="#8fb0e0"/>
        <stop offset="1" stop-color="#f8c6a4"/>
      </radialGradient>
      <circle r={radius + 5.0} fill="url(#dome)"/>
      <circle class="ring" r={radius / 3.0}/>
      <circle class="ring" r={radius * 2.0 / 3.0}/>
      <line class="shadow" x2={-@spot.x * 0.8} y2={-@spot.y * 0.8}/>
      <circle r="2.5" fill="white"/>
      <path class="sketcher" d="M 0 47 l 5 10 h -10 Z"/>
      <circle class="glow" cx={@spot.x} cy={@spot.y} r="13"/>
      <circle class="sun" cx={@spot.x} cy={@spot.y} r="8"/>
    </svg>
    <figcaption>"Sun {weather.light.height.to_degrees().to_fixed(0)}° up"</figcaption>
  </figure>
}
