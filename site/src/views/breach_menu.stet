// Says how the roster stands from today on, and leads to each breach, even one that's out of sight.
import icons { Icon }
import widgets/menus
import ../rules/breaches { Breach, survey }
import ../rules/clock { day_text }
import ../state/calendar
import ../state/selection
import ../state/store
import ../state/trial
import ./wording

pub view BreachMenu() {
  // Those who aren't delayed are surveyed apart, so that moving the slider doesn't repeat that
  // work.
  live late_ids = trial.delays.all.flat_map(delay => delay.members.map(it => it.person_id)).sorted()
  live other_ids = store.roster.people.map(it => it.id).filter(id => not @late_ids.has(id))
  live on_time = survey(store.roster, calendar.today, @other_ids)
  live found = @on_time.joined(survey(trial.shown, calendar.today, @late_ids))

  <div class="survey">
    if @found.unknown > 0 {
      <span class="doubts wide-only">"{@found.unknown.with_noun("duty", "duties")} unknown"</span>
    }
    if @found.breaches.is_empty() {
      <span class="clear">"No known breach from today on"</span>
    } else {
      <menus.Menu class="small breaches" popup_label="Breaches">
        view label() {
          <Icon name={icons.triangle_alert}/>
          "{@found.breaches.size.with_noun("breach", "breaches")} from today on"
        }
        for number, breach in @found.breaches key number {
          <menus.MenuItem on.click={show(breach)}>
            <span>
              <b>"{breach.name}, {day_text(breach.duty.day())}"</b>" "
              <small>{wording.reading_text(breach.reading)}</small>
            </span>
          </menus.MenuItem>
        }
      </menus.Menu>
    }
  </div>
}

fn show(breach: Breach) {
  selection.go_to_duty(breach.person_id, breach.duty)
  Window.focus("grid")
}
