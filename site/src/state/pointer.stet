// Choosing cells with the mouse or a finger.
//
// A press can end some typing, and so move the rows while the pointer is still. So what's under the
// pointer only counts at a click's first press, and once it has really been dragged.
import ../rules/roster { Place }
import ../rules/schedule { Duty }
import ./cursor
import ./editor
import ./selection
import ./typed_minutes

// A hand moves this many pixels in a click, without meaning to.
const wobble = 4.0

// The cell on which the latest click or double click began, if it was on one.
var pressed: Place? = none

// Where in the window a cell was pressed, until the button is let go.
var held_at: (F64, F64)? = none

// A tap's mousedown comes after its pointerup, and a disabled button swallows a mouseup.
task end_drags {
  loop {
    await Window.wait_for(["pointerup", "mouseup", "blur"])
    @held_at = none
  }
}

// After the first click of a double click, something else may have moved under the pointer. So a
// button that takes its own row out of a list ignores the second, which would act on the next row.
pub fn is_first_click(press: PointerEvent) -> Bool { press.click_count < 2 }

pub fn press_cell(place: Place, press: PointerEvent) {
  if press.button != 0 { return }
  press.stop_propagation()
  @held_at = (press.client_x, press.client_y)
  if not is_first_click(press) and @pressed is not none { return }
  @pressed = place
  await typed_minutes.try_now()
  cursor.point_at(place, extend: press.shift)
}

// This chooses among a day's duties, and the same press then goes on to their cell.
pub fn press_duty(duty: Duty, press: PointerEvent) {
  if not is_first_click(press) { return }
  await typed_minutes.try_now()
  selection.pick(duty)
}

pub fn press_elsewhere(press: PointerEvent) {
  if is_first_click(press) { @pressed = none }
}

// Its second press may have landed anywhere on the page.
pub fn double_click() {
  cursor.go_to(@pressed else return)
  editor.begin()
}

pub fn move_over(place: Place, move: PointerEvent) {
  (x, y) = @held_at else return
  is_dragged = max((move.client_x - x).abs(), (move.client_y - y).abs()) > wobble
  if is_dragged and cursor.place != place { cursor.point_at(place, extend: true) }
}
