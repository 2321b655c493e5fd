// The canvas at the front, which shows the sculpture and is drawn on.
import browser
import ../paint/picture
import ../rules/scene { Scene }
import ../state/pointers
import ../state/screen
import ../state/studio

pub view Stage(shown: Scene) {
  task keep_painted {
    restart on shown, screen.size

    await next_draw()
    picture.paint(document.element("canvas#stage"), screen.size, shown)
  }

  <canvas
    id="stage"
    class.walking={pointers.tool == :walk}
    role="img"
    aria-label="{studio.work.pieces.size.with_noun("wire", "wires")} above a sea of cloud"
    on.pointerdown={pointers.press(event)}
    on.pointermove={pointers.move(event)}
    on.pointerup={pointers.lift(event)}
    on.pointercancel={pointers.cancel(event)}
    on.pointerleave={pointers.leave()}
    on.wheel.prevent={pointers.turn_wheel(event)}
    on.contextmenu={event.prevent_default()}
  ></canvas>
}
