// The keyboard shortcuts.
import widgets/shortcuts { Command }
import ./document
import ./drawing
import ./editing
import ./viewing

pub type Shortcut = play | week_before | week_after | cancel | remove | undo | redo

pub const all: List<Command<Shortcut>> = [
  Command { id: :play, label: "Play or pause the year", keys: "p" },
  Command { id: :week_before, label: "Go back a week", keys: "," },
  Command { id: :week_after, label: "Go on a week", keys: "." },
  Command { id: :cancel, label: "Stop drawing or dragging", keys: "escape" },
  Command { id: :remove, label: "Remove what's selected", keys: "delete" },
  Command { id: :undo, label: "Undo", keys: "mod+z" },
  Command { id: :redo, label: "Redo", keys: "mod+shift+z" },
]

var listener = shortcuts.Listener()

pub fn press(event: KeyEvent) {
  match @listener.press(event, all) else return {
    :play => viewing.toggle_playing()
    :week_before => viewing.step(-1)
    :week_after => viewing.step(1)
    :cancel => drawing.choose_tool(:select)
    // In another panel, the key could be taken to mean a proposal or a fish.
    :remove => if editing.panel == :map { editing.remove_selection() }
    :undo => document.undo_change()
    :redo => document.redo_change()
  }
}
