// The keyboard's shortcuts.
import widgets/shortcuts { Command }
import ./camera
import ./companion
import ./comparison
import ./editor
import ./world

pub type Action = draw | compare | pause | hurry | undo | redo | show_all | help

pub const all: List<Command<Action>> = [
  Command { id: Action.draw, label: "Draw a line", keys: "d" },
  Command { id: Action.compare, label: "Compare two layouts, or stop", keys: "c" },
  Command { id: Action.pause, label: "Pause or go on", keys: "p" },
  Command { id: Action.hurry, label: "Run fast, or stop running fast", keys: "f" },
  Command { id: Action.undo, label: "Undo", keys: "mod+z" },
  Command { id: Action.redo, label: "Redo", keys: "mod+shift+z" },
  Command { id: Action.show_all, label: "Cancel a line, and show the whole map", keys: "escape" },
  Command { id: Action.help, label: "Help", keys: "?" },
]

pub var shows_help = false
var listener = shortcuts.Listener()

pub fn show_help(is_shown: Bool) { @shows_help = is_shown }

pub fn begin_drawing() {
  editor.begin_draft()
  companion.part()
  camera.show_all()
}

pub fn press(event: KeyEvent) {
  command = @listener.press(event, all) else return
  match command {
    :pause => world.toggle_pace(:paused)
    :hurry => world.toggle_pace(:fast)
    :undo => editor.undo_change()
    :redo => editor.redo_change()
    :compare => comparison.toggle()
    :draw => begin_drawing()
    :show_all => {
      editor.cancel_draft()
      companion.part()
      camera.show_all()
    }
    :help => show_help(true)
  }
}
