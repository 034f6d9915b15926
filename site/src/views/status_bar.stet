// The line above the grid, which has the delays that are being tried, or else a key to the cells.
// It ends with the list of breaches.
import icons { Icon }
import ../rules/clock { day_text, hours_text }
import ../rules/trials { Delay }
import ../state/selection
import ../state/store
import ../state/trial
import ./breach_menu { BreachMenu }
import ./wording

pub view StatusBar() {
  <div class="status-bar" class.trying={trial.is_trying}>
    if trial.is_trying { <Trying/> } else { <Key/> }
    <BreachMenu/>
    if trial.is_trying {
      <button class="small" on.click={finish(is_kept: false)}>"Discard"</button>
      <button class="small primary" on.click={finish(is_kept: true)}>
        if trial.delays.all.size == 1 { "Keep delay" } else { "Keep delays" }
      </button>
    }
  </div>
}

view Trying() {
  <Icon name={icons.timer}/>
  <p role="status">
    if trial.delays.all is [delay] {
      <button class="link" on.click={selection.go_to_duty(delay.lead.person_id, delay.lead.duty)}>
        "Trying +{hours_text(delay.minutes)} for {whom(delay)} on {day_text(delay.lead.duty.day())}."
      </button>
    } else {
      <button class="link" on.click={Window.scroll_into_view("tried")}>
        "Trying {trial.delays.all.size} delays."
      </button>
    }
    " {wording.harms_text(trial.harmed)}"
  </p>
}

fn whom(delay: Delay) -> Text {
  if delay.members is [only] { only.person(store.roster).name } else { delay.lead.duty.flight }
}

// The buttons are about to go, so the focus needs a new home.
fn finish(is_kept: Bool = false) {
  if is_kept { trial.keep() } else { trial.discard() }
  Window.focus("grid")
}

view Key() {
  <ul class="key" aria-label="Key">
    <li><b class="is-easy">"+3:10"</b>"delay it can absorb, and the limit reached first"</li>
    <li><b class="is-tight">"+0:45"</b>"under an hour"</li>
    <li><b class="is-breach">"−0:20"</b>"breaks a limit"</li>
    <li><b class="is-tight">"≥0:00"</b>"safe whatever blank days hold"</li>
    <li><b>"3:00 if rest"</b>"the delay if they're all rest"</li>
    <li><b class="is-unknown">"≤2:30"</b>"history missing"</li>
    <li>"Times are UTC"</li>
  </ul>
}
