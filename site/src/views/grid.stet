// The grid of people against days.
import extra/data_table/cells { Cell, move_for }
import ../rules/clock { Day, format_day, date_of }
import ../rules/roster { Person, Place }
import ../state/calendar
import ../state/cursor
import ../state/dialogs
import ../state/editor
import ../state/pointer
import ../state/sliding
import ../state/trial
import ./cell { DayContents }
import ./cell_editor { CellEditor }
import ./chart { RowTotal }
import ./wording

pub view Grid() {
  <table
    id="grid"
    class="roster"
    role="grid"
    aria-label="Duties"
    aria-multiselectable="true"
    tabindex="0"
    autofocus
    aria-activedescendant={
      if cursor.place is some(place) { "cell-{place.person_id}-{place.day}" } else { none }
    }
    on.keydown={if event.target_is_self { press(event) }}
  >
    <thead>
      <tr>
        <th scope="col" class="name">
          <b>"Crew"</b>
          if sliding.limit is some(rolling) { <small>{wording.rolling_name(rolling)}</small> }
        </th>
        for day in calendar.days { <DayHeading day={day}/> }
      </tr>
    </thead>
    <tbody>
      for row, person in trial.shown.people { <Row row={row} person={person}/> }
    </tbody>
  </table>
}

// The keys are a spreadsheet's, except that O and L fill a block with days off or leave.
fn press(key: KeyEvent) {
  is_command = key.ctrl or key.meta
  if key.alt { return }
  if move_for(key.key, is_command, false) is some(move) {
    cursor.step(move, extend: key.shift)
  } else {
    match (is_command, key.key.lower_ascii()) {
      (true, "c") => editor.copy_block()
      (false, "enter" | "f2") => editor.begin()
      (false, "delete" | "backspace") => editor.fill(cursor.places, "")
      (false, "o" | "l") if cursor.places.size > 1 => editor.fill(cursor.places, key.key)
      (false, typed) if begins_entry(typed) => editor.begin(typed: key.key)
      else => return
    }
  }

  key.prevent_default()
}

// Every entry begins with a digit or a letter, which leaves the other keys for shortcuts.
fn begins_entry(key: Str) -> Bool { key.size == 1 and key[0] is '0'..='9' | 'a'..='z' }

view DayHeading(day: Day) {
  <th
    scope="col"
    class="day"
    class.weekend={date_of(day).weekday() > 5}
    aria-current={if day == calendar.today { "date" } else { none }}
  >
    <small>{format_day(day, "%a")}</small>
    " "
    <b>{format_day(day, "%-d %b")}</b>
  </th>
}

view Row(row: Size, person: Person) {
  live line = person.schedule.timeline()

  <tr class.current={cursor.place?.person_id == person.id}>
    <th scope="row" class="name">
      <button
        class="plain"
        aria-label="Edit {person.name}"
        tabindex={if cursor.place?.person_id == person.id { 0 } else { -1 }}
        on.click={dialogs.open(:person(person.id))}
      >
        <b>{person.name}</b>
      </button>
      <small>{person.role}</small>
      <RowTotal line={@line}/>
    </th>
    for day in calendar.days {
      <DayCell row={row} place={Place { person_id: person.id, day }}>
        <DayContents
          person_id={person.id}
          day={day}
          entries={person.schedule.on(day)}
          line={@line}
        />
      </DayCell>
    }
  </tr>
}

view DayCell(row: Size, place: Place, children: view()) {
  <td
    id="cell-{place.person_id}-{place.day}"
    class.current={cursor.place == place}
    aria-selected={cursor.block?.has(Cell { line: row, column: place.day }) else false}
    on.mousedown={await pointer.press_cell(place, event)}
    on.mousemove={pointer.move_over(place, event)}
  >
    children()
    if editor.draft is some(draft) and draft.place == place { <CellEditor draft={draft}/> }
  </td>
}
