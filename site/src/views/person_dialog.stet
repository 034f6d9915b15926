// The dialog that adds, renames or removes a person.
import text_search
import unicode
import widgets/combobox
import widgets/dialog
import widgets/toasts
import ../rules/roster { Newcomer, Person, Place }
import ../state/calendar
import ../state/cursor
import ../state/dropped
import ../state/store
import ./leaving { AskBeforeLeaving }

// With no `id`, it adds someone.
pub view PersonDialog(id: Int?, on.close) {
  var opened_with: Person? = if id is some(known) { store.roster.person(known) } else { none }
  var first_role = @opened_with?.role else (store.roster.people.last()?.role else "")
  var name = @opened_with?.name else ""
  var role = @first_role

  live suggestions =
    store.roster.roles().filter(known => known != @role and text_search.contains(known, @role))

  live is_gone = id is some(known) and store.roster.person(known) is none

  task close_when_gone {
    run while @is_gone

    dropped.say("The edit of {@opened_with?.name else "that person"}", dropped.row_gone)
    on.close()
  }

  fn save() {
    store.catch_up()
    if @is_gone { return }
    (typed_name, typed_role) = (unicode.trim(@name), unicode.trim(@role))
    if typed_name.is_empty() { return }
    if @opened_with is some(was) {
      store.change(roster => roster.rename(was, typed_name, typed_role))
    } else {
      add(typed_name, typed_role)
    }

    on.close()
    Window.focus("grid")
  }

  if @name != (@opened_with?.name else "") or @role != @first_role { <AskBeforeLeaving/> }

  // A stray click outside mustn't lose what has been typed, so this isn't a plain Dialog.
  <dialog.AlertDialog aria-labelledby="person-title" on.close={on.close()}>
    <form on.submit={save()}>
      <h2 id="person-title">
        if id is none { "Add a person" } else { "Edit person" }
      </h2>
      <label>"Name" <input autofocus autocomplete="off" value={edit @name}/></label>
      <label>
        "Role"
        <combobox.Combobox
          aria-label="Role"
          placeholder="Captain A320"
          text={@role}
          options={@suggestions}
          on.input={@role = value}
          on.pick={@role = value}
        >
          view row(suggestion) { {suggestion} }
        </combobox.Combobox>
        <small>"Only people with the same role are offered each other's duties."</small>
      </label>
      <footer>
        if id is some(known) {
          <button
            type="button"
            class="danger"
            style.margin-inline-end="auto"
            on.click={
              store.catch_up()
              if @is_gone { return }
              remove(known)
              on.close()
            }
          >
            "Remove"
          </button>
        }
        <button type="button" on.click={on.close()}>"Cancel"</button>
        <button class="primary" disabled={unicode.trim(@name).is_empty()}>"Save person"</button>
      </footer>
    </form>
  </dialog.AlertDialog>
}

fn add(name: Str, role: Str) {
  person_id = store.change(roster => roster.add_person(Newcomer { name, role }))
  cursor.go_to(Place { person_id, day: cursor.place?.day else calendar.today })
}

fn remove(id: Int) {
  name = Text(store.roster.person(id)?.name else return)
  store.change(roster => roster.people.retain(person => person.id != id))
  toasts.show("{name} was removed. Undo brings them back.")
}
