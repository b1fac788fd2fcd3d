// The keyboard's shortcuts.
import widgets/shortcuts { Command, Listener }
import ./dragging
import ./removing
import ./session

pub type Shortcut = undo | redo | remove | back_out

pub const commands: List<Command<Shortcut>> = [
  Command { id: :undo, label: "Undo", keys: "mod+z" },
  Command { id: :redo, label: "Redo", keys: "mod+shift+z" },
  Command { id: :remove, label: "Remove the selected box", keys: "delete" },
  Command { id: :back_out, label: "Cancel a drag, or go back to the whole bay", keys: "escape" },
]

var listener = Listener()

pub fn press(event: KeyEvent) {
  match @listener.press(event, commands) else return {
    :undo => session.undo()
    :redo => session.redo()
    :remove => removing.remove_selected()
    :back_out => dragging.back_out()
  }
}
