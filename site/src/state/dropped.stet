// Telling the planner that something she had begun has been dropped.
import widgets/toasts

pub const row_gone = "that row was removed or replaced"

// The notice stays until it's dismissed, since the planner may be in another tab.
pub fn say(what: Str, reason: Str) {
  toasts.show("{what} was dropped, since {reason}.", kind: :warning, duration: 0s)
}
