// The row of buttons along the bottom.
import colors
import icons { Icon }
import widgets/menus
import ../rules/sketch { Metal }
import ../state/camera
import ../state/commands { Command }
import ../state/pencil
import ../state/pointers

pub view Toolbar() {
  <div class="toolbar glass" role="group" aria-label="Tools">
    <Button command={:draw} is_on={pointers.tool == :draw}><Icon name={icons.pencil}/></Button>
    <Button command={:walk} is_on={pointers.tool == :walk}><Icon name={icons.footprints}/></Button>
    <hr/>
    <Button command={:stroll} is_on={camera.is_strolling}><Icon name={icons.orbit}/></Button>
    <Button command={:as_drawn}><Icon name={icons.scan_eye}/></Button>
    <hr/>
    <MetalMenu/>
    <Button command={:undo}><Icon name={icons.undo_2}/></Button>
    <Button command={:redo}><Icon name={icons.redo_2}/></Button>
  </div>
}

view Button(command: Command, is_on: Bool? = none, children: view()) {
  <button
    aria-pressed={is_on}
    disabled={not commands.is_allowed(command)}
    on.click={commands.run(command)}
  >
    children()
    <span>{command.label}</span>
  </button>
}

view MetalMenu() {
  <menus.Menu>
    view label() { <Swatch metal={pencil.metal}/>"Metal" }
    for metal in Metal.all {
      <menus.RadioItem checked={metal == pencil.metal} on.click={pencil.choose_metal(metal)}>
        <Swatch metal={metal}/>{metal.label}
      </menus.RadioItem>
    }
  </menus.Menu>
}

// A style takes a Color, but not text. These are read when the page is built.
const swatch_colors: List<colors.Color> =
  Metal.all.map(metal => colors.parse(metal.shade(0.0)) else panic("a shade is a color"))

view Swatch(metal: Metal) {
  <span class="swatch" style.background-color="{swatch_colors[Int(metal)]}"></span>
}
