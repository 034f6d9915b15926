// The field that opens over a cell, with a line that says how its text will be read.
import ../rules/clock { hours_text, minutes_a_day, time_text }
import ../rules/notation { read_cell }
import ../rules/roster { Typed }
import ../rules/schedule { Entry }
import ../state/calendar
import ../state/cursor
import ../state/editor

pub view CellEditor(draft: Typed) {
  <div
    class="editor"
    class.opens-left={draft.place.day > calendar.last_shown - 4}
    on.mousedown={event.stop_propagation()}
    on.dblclick={event.stop_propagation()}
  >
    <input
      id="cell-editor"
      aria-label="Cell"
      aria-describedby="cell-hint"
      aria-invalid={editor.refusal is not none}
      autocomplete="off"
      autocapitalize="off"
      spellcheck="false"
      placeholder="0600-1430 6:15 RC204"
      value={draft.text}
      on.input={editor.set_text(value)}
      on.keydown={press(event)}
      on.blur={editor.leave()}
    />
    <p id="cell-hint" role="status" class.danger={editor.refusal is not none}>
      {editor.refusal else hint(draft)}
    </p>
  </div>
}

fn press(key: KeyEvent) {
  match key.key {
    "Escape" => editor.cancel()
    "Enter" => _ = editor.keep()
    "Tab" => if editor.keep() {
      cursor.step(if key.shift { :back } else { :forward })
    }
    else => return
  }

  key.prevent_default()
  key.stop_propagation()
  if editor.draft is none { Window.focus("grid") }
}

fn hint(draft: Typed) -> Text {
  entries = read_cell(draft.place.day, draft.text) catch _ {
    return "Report, release, flying and flight, as in 0600-1430 6:15 RC204. Or type off or leave."
  }

  if entries.is_empty() {
    "A blank day is unknown, and isn't counted as rest."
  } else {
    entries.map(describe).join(" ")
  }
}

fn describe(entry: Entry) -> Text {
  match entry {
    :off(_) => "A day off."
    :leave(_) => "On leave, and can't be asked to cover."
    :duty(duty) => {
      next_day = if duty.release / minutes_a_day > duty.day() { " next day" } else { "" }
      times = "{time_text(duty.report)} to {time_text(duty.release)}{next_day}"
      "{times}: {hours_text(duty.release - duty.report)} on duty, {hours_text(duty.flying)} flying."
    }
  }
}
