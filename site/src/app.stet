import site
import extra/panes { Pane, Panes }
import widgets/dialog
import widgets/shortcuts
import widgets/toasts
import widgets/tooltips
import ./state/backup
import ./state/commands
import ./state/dialogs
import ./state/editor
import ./state/focus
import ./state/pointer
import ./state/recovery
import ./state/store
import ./views/board { Board, Welcome }
import ./views/help_dialog { HelpDialog }
import ./views/inspector { Inspector }
import ./views/leaving { AskBeforeLeaving }
import ./views/limits_dialog { LimitsDialog }
import ./views/person_dialog { PersonDialog }
import ./views/roster_dialog { RosterDialog }
import ./views/status_bar { StatusBar }
import ./views/top_bar { TopBar }

const config = site.Config { base: "./" }

view Page() {
  if recovery.stage is not :opening { <App/> }
}

view App() {
  var listener = shortcuts.Listener()

  <div
    class="app"
    on.keydown={if @listener.press(event, commands.all) is some(chosen) { commands.run(chosen) }}
    on.paste={if not event.in_text_field and dialogs.current is none { editor.paste(event.text) }}
    on.mousedown={pointer.press_elsewhere(event)}
    on.dblclick={pointer.double_click()}
  >
    <TopBar/>
    <StorageTrouble/>
    if store.has_save_failed or backup.must_stay_open or editor.is_changed { <AskBeforeLeaving/> }
    <StatusBar/>
    if store.roster.people.is_empty() { <main><Welcome/></main> } else { <Workspace/> }
    <Dialogs/>
    <dialog.ConfirmDialog/>
    <toasts.ToastList/>
    <tooltips.Tooltips/>
  </div>
}

const side_by_side = [
  Pane { label: "Grid", least: 320 },
  Pane { label: "Details", size: 350, least: 300 },
]

const stacked = [
  Pane { label: "Grid", least: 140 },
  Pane { label: "Details", size: 310, least: 70 },
]

fn is_window_narrow() -> Bool { Window.size().0 <= 760 }

// The panes are rearranged and never replaced, so that a field in them keeps its typing and focus.
view Workspace() {
  var is_narrow = is_window_narrow()
  var sizes = List<Int>()

  task follow_the_window {
    loop {
      await Window.wait_for(["resize"])
      if @is_narrow == is_window_narrow() { continue }
      @is_narrow = not @is_narrow

      // A width that was dragged makes no sense as a height.
      @sizes = []
      if focus.among(".workspace input[id]") is some(field) { Window.scroll_into_view(field) }
    }
  }

  <main class="workspace">
    <Panes
      panes={if @is_narrow { stacked } else { side_by_side }}
      is_stacked={@is_narrow}
      sizes={edit @sizes}
    >
      view pane(index) {
        if index == 0 { <Board/> } else { <Inspector/> }
      }
    </Panes>
  </main>
}

view Dialogs() {
  match dialogs.current {
    some(:help) => <HelpDialog on.close={dialogs.close()}/>
    some(:limits) => <LimitsDialog on.close={dialogs.close()}/>
    some(:new_person) => <PersonDialog id={none} on.close={dialogs.close()}/>
    some(:person(id)) => <PersonDialog id={id} on.close={dialogs.close()}/>
    some(:roster) => <RosterDialog on.close={dialogs.close()}/>
    none => {}
  }
}

view StorageTrouble() {
  if store.has_save_failed {
    <p class="alert danger trouble" role="alert">
      "Your last change couldn't be saved in this browser. To keep it, download the roster."
    </p>
  } else if backup.has_failed {
    <p class="alert danger trouble" role="alert">
      "Your last change couldn't be saved to disk, so a crash would lose it. To be safe, download the roster."
    </p>
  } else if store.is_unreadable {
    <p class="alert warning trouble" role="alert">
      "The roster that's saved in this browser couldn't be read, so this is the sample."
    </p>
  } else if recovery.stage is :unchecked {
    <p class="alert warning trouble" role="alert">
      "The roster's backup couldn't be read. If the browser crashed, your last changes may be missing, so try a reload before you make more."
    </p>
  }
}
