// Minutes that are typed in the delay field, and haven't been entered yet.
//
// They stay in the field until its change event, which comes with Enter or when the focus leaves
// it, and which tries them on the field's own duty. But a field that's removed while it has the
// focus has no such event, and the field is replaced whenever its duty is. So:
// - a press on the grid calls `try_now` before it selects another duty;
// - if the duty changes in any other way, `drop` tells the planner that they're lost.
import ./dropped
import ./focus

pub const field_id = "delay-minutes"

var are_waiting = false

pub fn begin() { @are_waiting = true }

// The delay has been set, and the field now shows that.
pub fn finish() { @are_waiting = false }

// If the focus has only gone to another window, they go on waiting.
pub fn leave() {
  if not focus.is_in(field_id) { finish() }
}

pub fn try_now() {
  if not focus.is_in(field_id) { return }
  Window.focus("grid")

  // The focus moves at the first draw, and the field's handler has run by the second.
  await next_draw()
  await next_draw()
}

pub fn drop() {
  if @are_waiting {
    dropped.say("The delay that you were typing", "its duty was changed or removed")
  }

  finish()
}
