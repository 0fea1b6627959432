// Keyboard shortcuts.
import widgets/shortcuts { Command, Listener }
import ./drill
import ./session
import ./sketch
import ./tools

pub type Action = add | select_next | deselect | erase | undo | redo | cut

pub const commands: List<Command<Action>> = [
  Command { id: :add, label: "Add a shape, which the arrow keys move", keys: "a" },
  Command { id: :select_next, label: "Select the next shape", keys: "s" },
  Command { id: :deselect, label: "Select nothing", keys: "escape" },
  Command { id: :erase, label: "Erase the selected shape", keys: "backspace" },
  Command { id: :undo, label: "Undo", keys: "mod+z" },
  Command { id: :redo, label: "Redo", keys: "mod+shift+z" },
  Command { id: :cut, label: "Make the cut", keys: "mod+enter" },
]

// This works too, but the help needn't list it twice.
const erase_by_delete = Command { id: Action.erase, label: "Erase", keys: "delete" }

var listener = Listener()

// A drawing that has been handed in can't be changed, so then no shortcut applies.
pub fn hear(event: KeyEvent) {
  if session.report is not none { return }
  if @listener.press(event, commands + [erase_by_delete]) is some(chosen) { perform(chosen) }
}

fn perform(chosen: Action) {
  match chosen {
    :add => tools.add_circle()
    :select_next => {
      sketch.select_next()
      Window.focus("sheet")
    }
    :deselect => sketch.let_go()
    :erase => sketch.remove_selected()
    :undo => sketch.step_back()
    :redo => sketch.step_forward()
    :cut => drill.make_the_cut()
  }
}
