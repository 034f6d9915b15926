// Changing cells: by typing in one, or by filling or pasting over a block.
import extra/data_table/cells { Cell }
import extra/data_table/clipboard_text
import widgets/toasts
import ../rules/clock { day_text, last_day }
import ../rules/notation { write_cell }
import ../rules/roster { Place, Typed }
import ./cursor
import ./dropped
import ./focus
import ./store

// A draft knows its own cell, so it's saved there wherever the cursor has gone.
pub var draft: Typed? = none

// What the draft's cell had when it was opened, and whose it was.
var opened_with = ""
var owner_name = ""

pub live is_changed = @draft is some(draft) and draft.text != @opened_with

// Why the draft couldn't be kept, until it's typed in again.
pub var refusal: Text? = none

live has_no_row = @draft is some(draft) and store.roster.person(draft.place.person_id) is none

task drop_with_its_row {
  run while @has_no_row

  if @is_changed and @draft is some(draft) {
    dropped.say("“{draft.text}” for {@owner_name} ({day_text(draft.place.day)})", dropped.row_gone)
  }

  cancel()
}

fn text_at(place: Place) -> Text { write_cell(store.roster.entries_at(place)) }

// With no `typed`, the draft begins as what the cell already has.
pub fn begin(typed: Str? = none) {
  place = cursor.place else return
  @opened_with = text_at(place)
  @owner_name = store.roster.person(place.person_id)?.name else panic("the cursor is on a row")
  text: Text = typed else @opened_with
  @draft = Typed { place, text }
  @refusal = none
  Window.focus("cell-editor")
  Window.place_caret("cell-editor", text)
}

pub fn set_text(text: Str) {
  if edit @draft is some(draft) { draft.text = text }
  @refusal = none
}

// Returns false, and leaves the draft open, if it has a mistake.
pub fn keep() -> Bool {
  cell = @draft else return true

  // A cell that was only looked at mustn't put back what another tab has replaced.
  if @is_changed {
    store.change(roster => roster = roster.with_cells([cell], says_where: false)) catch mistake {
      @refusal = mistake.message
      return false
    }
  }

  cancel()
  true
}

pub fn cancel() { @draft = none }

// The focus has gone elsewhere, so a draft that can't be kept is dropped, and the planner is told.
// If it has only gone to another window, the draft waits.
pub fn leave() {
  if focus.is_in("cell-editor") { return }
  if keep() or @has_no_row { return }
  toasts.show(
    "“{@draft?.text else ""}” wasn't saved. {@refusal else ""}",
    kind: :warning,
    duration: 10s,
  )
  cancel()
}

pub fn fill(places: [Place], text: Str) { save_all(places.map(place => Typed { place, text })) }

fn save_all(typed: [Typed]) {
  store.change(roster => roster = roster.with_cells(typed)) catch mistake {
    toasts.show("Nothing was changed. {mistake.message}", kind: :warning, duration: 10s)
  }
}

pub fn paste(text: Str) {
  // A picture or a file has no text, whereas a blank cell is copied as a line.
  if text.is_empty() { return }
  block = cursor.block else return
  rows = List.filled_by(store.roster.people.size - block.top, offset => Size(block.top + offset))
  (height, width) = (block.bottom - block.top + 1, block.right - block.left + 1)
  pasted = cells.paste(
    clipboard_text.read(text),
    rows,
    last_day - block.left + 1,
    height,
    width,
  ) else {
    toasts.show("Nothing was changed, since that wouldn't fit in the grid here.", kind: :warning)
    return
  }

  var typed = List<Typed>()
  for row in pasted {
    for offset, cell_text in row.texts {
      place = cursor.place_of(Cell { line: row.row, column: block.left + offset })
      typed.push(Typed { place, text: cell_text })
    }
  }

  save_all(typed)
}

pub action copy_block() {
  restart if running

  block = cursor.block else return
  var rows = List<List<Text>>()
  for row in cursor.places.chunks(block.right - block.left + 1) {
    rows.push(row.map(place => text_at(place)))
  }

  if not await Clipboard.write(clipboard_text.write(rows)) {
    toasts.show("This browser wouldn't copy it.", kind: :warning)
  }
}
