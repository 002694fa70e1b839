// The keyboard's shortcuts.
import widgets/shortcuts { Command }
import ./moves

pub type Shortcut = undo | redo | put_back | let_go

pub const commands: List<Command<Shortcut>> = [
  Command { id: Shortcut.undo, label: "Undo", keys: "mod+z" },
  Command { id: Shortcut.redo, label: "Redo", keys: "mod+shift+z" },
  Command { id: Shortcut.put_back, label: "Put a piece back in the tray", keys: "backspace" },
  Command { id: Shortcut.let_go, label: "Let go of a piece", keys: "escape" },
]

var listener = shortcuts.Listener()

pub fn press(key: KeyEvent) {
  shortcut = @listener.press(key, commands) else return
  match shortcut {
    :undo => moves.undo()
    :redo => moves.redo()
    :put_back => moves.put_back()
    :let_go => moves.let_go()
  }
}
