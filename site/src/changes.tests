// The ways to change one's sculpture, for the tests that try each of them.
import test_tabs { BrowserTab }
import ./hand { add_guess, draw, half_shadow, pick, visit_shelved }
import ./rules/golden

// Where a visited sculpture comes from.
pub type Source = example | link | shelf

pub type Change =
  | add_wire(y: F64)
  | remove_wire
  | redraw_shadow
  | undo
  | redo
  | start_over
  | to_visited(Source, Change)

fn Source.visit(self, tab: BrowserTab) {
  match self {
    :example => pick(tab, "Examples", "A knot")
    :link => tab.visit("/#wires={golden.recordings()[0].code}")
    :shelf => visit_shelved(tab, 1)
  }
}

pub fn Change.make(self, tab: BrowserTab) {
  match self {
    :add_wire(y) => add_guess(tab, y)
    :remove_wire => pick(tab, "Wire 1", "Remove it")
    :redraw_shadow => {
      pick(tab, "Wire 1", "Redraw its shadow")
      draw(tab, half_shadow)
    }
    :undo => tab.press("ctrl+z")
    :redo => tab.press("ctrl+shift+z")
    :start_over => pick(tab, "More", "Start over")
    :to_visited(source, change) => {
      source.visit(tab)
      change.make(tab)
    }
  }
}
