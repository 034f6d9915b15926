// The dialog that downloads the roster, or replaces its people.
import browser
import icons { Icon }
import uploads
import widgets/dialog
import widgets/toasts
import ../rules/clock { date_of }
import ../rules/roster { Newcomer }
import ../rules/sample { sample_people }
import ../rules/sheet { read_sheet, write_sheet }
import ../state/calendar
import ../state/cursor
import ../state/store
import ../state/trial

pub view RosterDialog(on.close) {
  var problem: Text? = none

  action replace_people(people: List<Newcomer>, news: Text) {
    skip if running

    if not await may_replace() { return }
    trial.drop_for_new_roster()
    store.change(roster => roster.replace_people(people))
    cursor.jump_to(calendar.today)
    toasts.show("{news} Undo brings the last one back.")
    await on.close()
  }

  action open_file(file: File) {
    restart if running

    text = await Files.read_text(file) else {
      @problem = "That file isn't UTF-8 text. In a spreadsheet, save it as CSV UTF-8."
      return
    }

    people = read_sheet(text) catch mistake {
      @problem = "That file wasn't opened. {mistake.message}"
      return
    }

    replace_people(people, "Opened a roster of {people.size.with_noun("person", "people")}.")
  }

  <dialog.Dialog aria-labelledby="roster-title" on.close={on.close()}>
    <div class="stack">
      <h2 id="roster-title">"Roster"</h2>
      <p>
        "It's kept only in this browser. A CSV file has each person's name, role and days, as they're typed in the grid. It doesn't have the limits."
      </p>
      <div class="row">
        <button on.click={download()}><Icon name={icons.download}/>"Download CSV"</button>
        <uploads.FileButton
          accept=".csv,text/csv"
          multiple={false}
          on.files={for file in value { open_file(file) }}
        >
          <Icon name={icons.folder_open}/>"Open CSV"
        </uploads.FileButton>
      </div>
      if @problem is some(problem) { <p class="alert danger" role="alert">{problem}</p> }
      <p>"Opening a file or starting again replaces everyone, and keeps your limits."</p>
      <div class="row">
        <button on.click={replace_people([], "Started an empty roster.")}>"Start empty"</button>
        <button
          on.click={replace_people(sample_people(calendar.today), "Loaded the sample roster.")}
        >
          "Load the sample"
        </button>
        <button class="ghost end" on.click={on.close()}>"Close"</button>
      </div>
    </div>
  </dialog.Dialog>
}

// Undo doesn't outlast a reload, so the planner's own work isn't replaced without asking.
fn may_replace() -> Bool {
  store.catch_up()
  if store.is_sample or store.roster.people.is_empty() { return true }
  await dialog.confirm(
    "Replace everyone on this roster?",
    detail: "You can undo that until you close or reload the page.",
    accept: "Replace",
    is_destructive: true,
  )
}

fn download() {
  text = write_sheet(store.roster.people, calendar.days)
  Files.download(File([text], "crew-roster-{date_of(calendar.today)}.csv"))
}
