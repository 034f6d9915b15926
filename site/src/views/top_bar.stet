// The bar along the top of the page.
import icons { Icon }
import time { Date }
import ../rules/clock { Day, date_of }
import ../state/calendar
import ../state/cursor
import ../state/dialogs
import ../state/flight
import ../state/store
import ../state/trial

pub view TopBar() {
  <header class="top-bar">
    <h1><Icon name={icons.plane_takeoff}/>"Rolling Crew Hours"</h1>
    <Dates/>
    <KindOfDelay/>
    if store.is_sample {
      <p class="sample">
        "Sample roster. "
        <button class="link" on.click={dialogs.open(:roster)}>"Start your own"</button>
      </p>
    }
    <div class="tools end">
      <button
        class="ghost icon"
        aria-label="Undo"
        data-tip="Undo"
        disabled={not store.can_undo}
        on.click={store.step_back()}
      >
        <Icon name={icons.undo_2}/>
      </button>
      <button
        class="ghost icon"
        aria-label="Redo"
        data-tip="Redo"
        disabled={not store.can_redo}
        on.click={store.step_forward()}
      >
        <Icon name={icons.redo_2}/>
      </button>
      <button class="ghost" aria-label="Add person" on.click={dialogs.open(:new_person)}>
        <Icon name={icons.user_plus}/><span class="wide-only">"Add person"</span>
      </button>
      <button class="ghost" aria-label="Roster" on.click={dialogs.open(:roster)}>
        <Icon name={icons.folder_open}/><span class="wide-only">"Roster"</span>
      </button>
      <button aria-label="Limits" on.click={dialogs.open(:limits)}>
        <Icon name={icons.sliders_horizontal}/><span class="wide-only">"Limits"</span>
      </button>
      <button class="ghost icon" aria-label="Help" data-tip="Help" on.click={dialogs.open(:help)}>
        <Icon name={icons.circle_question_mark}/>
      </button>
    </div>
  </header>
}

view Dates() {
  // The field has its own var, so that a year that's half typed isn't wiped.
  var typed: Date? = date_of(calendar.first_shown)

  task follow_the_calendar {
    restart on calendar.first_shown

    @typed = date_of(calendar.first_shown)
  }

  fn show_typed() {
    day = Day.of((@typed else return).day_number()) else return
    cursor.turn_page(day - calendar.first_shown)
  }

  <div class="tools" role="group" aria-label="Dates">
    <button class="ghost icon" aria-label="Earlier week" on.click={cursor.turn_page(-7)}>
      <Icon name={icons.chevron_left}/>
    </button>
    <input
      type="date"
      aria-label="First day shown"
      min="2000-01-01"
      max="2099-12-31"
      value={edit @typed}
      on.change={show_typed()}
      on.blur={@typed = date_of(calendar.first_shown)}
    />
    <button class="ghost icon" aria-label="Later week" on.click={cursor.turn_page(7)}>
      <Icon name={icons.chevron_right}/>
    </button>
    <button class="ghost" on.click={cursor.jump_to(calendar.today)}>"Today"</button>
  </div>
}

view KindOfDelay() {
  <div class="segmented" role="group" aria-label="Kind of delay">
    <button
      aria-label="Ground delay"
      aria-pressed={trial.kind is :ground}
      data-tip="A delay adds to the duty, but not to the flying"
      on.click={flight.set_kind(:ground)}
    >
      <span>"Ground"<span class="wide-only">" delay"</span></span>
    </button>
    <button
      aria-label="Air delay"
      aria-pressed={trial.kind is :air}
      data-tip="A delay adds to the flying too, as holding does"
      on.click={flight.set_kind(:air)}
    >
      <span>"Air"<span class="wide-only">" delay"</span></span>
    </button>
  </div>
}
