import ./rules/sun
import ./rules/viewpoint
import ./sky/backdrop { Backdrop }
import ./state/screen
import ./views/sky { Sky }

view Page() {
  <main>
    <Sky shown={Backdrop { from: viewpoint.home, light: sun.morning, frame: screen.size }}/>
  </main>
}
