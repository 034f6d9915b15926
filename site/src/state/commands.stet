// The page's keyboard shortcuts. The same list fills the help sheet.
import widgets/shortcuts { Command }
import ./cursor
import ./dialogs
import ./flight
import ./store
import ./trial

pub type Action = more_delay | less_delay | discard | undo | redo | earlier | later | help

const delay_step = 15

pub const listed: List<Command<Action>> = [
  Command { id: :more_delay, label: "Try 15 minutes more delay", keys: "plus" },
  Command { id: :less_delay, label: "Try 15 minutes less", keys: "-" },
  Command { id: :discard, label: "Discard the delays", keys: "escape" },
  Command { id: :earlier, label: "Show an earlier week", keys: "[" },
  Command { id: :later, label: "Show a later week", keys: "]" },
  Command { id: :undo, label: "Undo", keys: "mod+z" },
  Command { id: :redo, label: "Redo", keys: "mod+shift+z" },
  Command { id: :help, label: "Help", keys: "?" },
]

// Many keyboards need Shift for a plus, which counts as another shortcut.
pub const all = listed + [Command { id: Action.more_delay, label: "", keys: "shift+plus" }]

pub fn run(chosen: Action) {
  match chosen {
    :more_delay => flight.nudge(delay_step)
    :less_delay => flight.nudge(-delay_step)
    :discard => trial.discard()
    :earlier => cursor.turn_page(-7)
    :later => cursor.turn_page(7)
    :undo => store.step_back()
    :redo => store.step_forward()
    :help => dialogs.open(:help)
  }
}
