// The page: two canvases, and the controls that float over them.
import site
import widgets/dialog
import widgets/toasts
import ./rules/clearing
import ./rules/scene { Scene }
import ./sky/backdrop { Backdrop }
import ./state/camera
import ./state/commands
import ./state/pencil
import ./state/pointers
import ./state/saving
import ./state/screen
import ./state/shelf
import ./state/studio
import ./state/weather
import ./state/welcome
import ./views/dial { Dial }
import ./views/prompt { Prompt }
import ./views/sky { Sky }
import ./views/stage { Stage }
import ./views/toolbar { Toolbar }
import ./views/top_menus { TopMenus }
import ./views/wire_list { WireList }

// The site can be served from any folder.
const config = site.Config { base: "./" }

// Nothing leaves the shelf unless the sketcher has said yes, and nothing else can write to it.
claim before shelf.erase(_) { dialog.confirm returned true }
claim never uses Storage.set except [shelf.keep, shelf.erase, saving.save, saving.swap]

live sketchers_scene = Scene {
  from: camera.from,
  light: weather.light,
  work: studio.work,
  draft: pencil.current,
  perch: pointers.perch,
  joint: pointers.joint,
}

live shown = welcome.shown else @sketchers_scene
live behind = Backdrop.of(@shown, screen.size)

live notice_strip = if pencil.current is some(it) and it.kind == :touch_up {
  clearing.strip_beside(it.sketch.shadow.points, screen.size)
} else {
  none
}

view Page() {
  <main
    class="light"
    class.drafting={pencil.has_draft}
    class.touching-up={pencil.is_touching_up}
    style.--notices-top="{@notice_strip?.top else 0.0}px"
    style.--notices-height="{@notice_strip?.height() else 0.0}px"
    on.keydown={commands.press_key(event)}
  >
    <Sky shown={@behind}/>
    <div
      class="shade"
      style.opacity="{(@shown.from.tilt.radians * 4.0 - 0.6).clamp(0.15, 1.0)}"
    ></div>
    <Stage shown={@shown}/>
    <h1>"Draw the Shadow Too"</h1>
    <Prompt/>
    <TopMenus/>
    <Toolbar/>
    <WireList/>
    <Dial/>
    <dialog.ConfirmDialog/>
    <toasts.ToastList/>
  </main>
}
