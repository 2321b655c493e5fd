// The page: two canvases, and the controls that float over them.
import widgets/toasts
import ./rules/scene { Scene }
import ./sky/backdrop { Backdrop }
import ./state/camera
import ./state/commands
import ./state/pencil
import ./state/screen
import ./state/studio
import ./state/weather
import ./views/dial { Dial }
import ./views/prompt { Prompt }
import ./views/sky { Sky }
import ./views/stage { Stage }
import ./views/toolbar { Toolbar }

live shown = Scene {
  from: camera.from,
  light: weather.light,
  work: studio.work,
  draft: pencil.current,
}

view Page() {
  <main class="light" on.keydown={commands.press_key(event)}>
    <Sky shown={Backdrop { from: @shown.from, light: @shown.light, frame: screen.size }}/>
    <Stage shown={@shown}/>
    <h1>"Draw the Shadow Too"</h1>
    <Prompt/>
    <Toolbar/>
    <Dial/>
    <toasts.ToastList/>
  </main>
}
