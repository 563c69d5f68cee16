// The keyboard's shortcuts.
import widgets/shortcuts { Command }
import ../rules/placing { copy_of }
import ./arena
import ./dragging
import ./editing
import ./selection

pub type Action = undo | redo | duplicate | remove | let_go

pub const all: List<Command<Action>> = [
  Command { id: :undo, label: "Undo", keys: "mod+z" },
  Command { id: :redo, label: "Redo", keys: "mod+shift+z" },
  Command { id: :duplicate, label: "Copy the chosen item", keys: "mod+d" },
  Command { id: :remove, label: "Remove the chosen item", keys: "delete" },
  Command { id: :remove, label: "The same, on a Mac", keys: "backspace" },
  Command { id: :let_go, label: "Cancel a drag, or choose nothing", keys: "escape" },
]

var listener = shortcuts.Listener()

pub fn press(event: KeyEvent) {
  wanted = @listener.press(event, all) else return

  // In the middle of a drag, any command just calls the drag off.
  if dragging.is_holding { return dragging.cancel() }
  match wanted {
    :undo => editing.undo()
    :redo => editing.redo()
    :duplicate => if selection.item is some(item) { editing.add(copy_of(item, arena.plan)) }
    :remove => if selection.item is some(item) { editing.remove(item) }
    :let_go => {
      arena.drop_preview()
      selection.choose_item(none)
      selection.end_spotlight()
    }
  }
}
