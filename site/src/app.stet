// The page: two canvases, and the controls that float over them.
import widgets/toasts
import ./rules/scene { Scene }
import ./sky/backdrop { Backdrop }
import ./state/pencil
import ./state/screen
import ./state/studio
import ./views/prompt { Prompt }
import ./views/sky { Sky }
import ./views/stage { Stage }

live shown = Scene { work: studio.work, draft: pencil.current }

view Page() {
  <main class="light">
    <Sky shown={Backdrop { from: @shown.from, light: @shown.light, frame: screen.size }}/>
    <Stage shown={@shown}/>
    <h1>"Draw the Shadow Too"</h1>
    <Prompt/>
    <toasts.ToastList/>
  </main>
}
