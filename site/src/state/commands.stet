// The keyboard's shortcuts.
import widgets/shortcuts { Command }
import ./gestures
import ./identity
import ./placing
import ./playback

pub type Action = play | skip(Int) | undo | redo | cancel | help

// Space isn't among them, since it has to go on pressing whichever button has the focus.
pub const all: List<Command<Action>> = [
  Command { id: :play, label: "Play or pause", keys: "p" },
  Command { id: :skip(-1), label: "Back a month", keys: "left" },
  Command { id: :skip(1), label: "Forward a month", keys: "right" },
  Command { id: :skip(-12), label: "Back a year", keys: "shift+left" },
  Command { id: :skip(12), label: "Forward a year", keys: "shift+right" },
  Command { id: :undo, label: "Undo", keys: "mod+z" },
  Command { id: :redo, label: "Redo", keys: "mod+shift+z" },
  Command { id: :cancel, label: "Cancel a drag or a new well", keys: "escape" },
  Command { id: :help, label: "Show this help", keys: "?" },
]

pub var shows_help = false
var listener = shortcuts.Listener()

pub fn set_help(is_shown: Bool) { @shows_help = is_shown }

pub fn press(event: KeyEvent) {
  chosen = @listener.press(event, all) else return
  match chosen {
    :play => playback.toggle()
    :skip(count) => playback.seek(playback.time + count)
    :undo => identity.undo_step()
    :redo => identity.redo_step()
    :help => set_help(true)
    :cancel => {
      gestures.cancel()
      placing.stop()
    }
  }
}
