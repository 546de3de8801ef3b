// What the keyboard can do.
import widgets/shortcuts { Command }
import ./desk
import ./files
import ./player

pub type Action =
  | play
  | previous_cue
  | next_cue
  | step_back
  | step_forward
  | undo
  | redo
  | export
  | help

pub const all: List<Command<Action>> = [
  Command { id: :play, label: "Play or pause", keys: "k" },
  Command { id: :previous_cue, label: "Previous cue", keys: "j" },
  Command { id: :next_cue, label: "Next cue", keys: "l" },
  Command { id: :step_back, label: "Back one frame", keys: "," },
  Command { id: :step_forward, label: "Forward one frame", keys: "." },
  Command { id: :undo, label: "Undo", keys: "mod+z" },
  Command { id: :redo, label: "Redo", keys: "mod+shift+z" },
  Command { id: :redo, label: "Redo", keys: "mod+y" },
  Command { id: :export, label: "Export the cue sheet", keys: "mod+e" },
  Command { id: :help, label: "Help", keys: "?" },
]

pub var shows_help = false

var listener = shortcuts.Listener()

pub fn press(event: KeyEvent) {
  // Space plays too, but only while there's no focused control that wants it.
  if event.key == " " and event.target_is_self {
    event.prevent_default()
    return player.toggle()
  }

  if undo_or_redo(event) { return }
  if @listener.press(event, all) is some(action) { run(action) }
}

// The listener leaves these keys to a text field. But the browser's own undo would take back one
// key from whichever field was last typed in. Returns false for any other key.
pub fn undo_or_redo(event: KeyEvent) -> Bool {
  keys = shortcuts.keys_of(event)
  command = all.first_where(it => it.id is :undo | :redo and it.keys == keys) else return false
  event.prevent_default()
  run(command.id)
  true
}

pub fn run(chosen: Action) {
  match chosen {
    :play => player.toggle()
    :previous_cue => player.previous_cue()
    :next_cue => player.next_cue()
    :step_back => player.seek(player.frame - 1)
    :step_forward => player.seek(player.frame + 1)
    :undo => desk.undo_change()
    :redo => desk.redo_change()
    :export => files.export_cue_sheet()
    :help => @shows_help = true
  }
}

pub fn close_help() { @shows_help = false }
