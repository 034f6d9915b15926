// The line above the grid, which has the delay that's being tried, or else a key to the cells and
// the list of breaches.
import icons { Icon }
import ../rules/clock { day_text, hours_text }
import ../state/selection
import ../state/trial { Trial }
import ./breach_menu { BreachMenu }
import ./wording

pub view StatusBar() {
  if trial.current is some(tried) {
    <TrialBar tried={tried}/>
  } else {
    <div class="status-bar"><Key/><BreachMenu/></div>
  }
}

view TrialBar(tried: Trial) {
  <div class="status-bar trying">
    <Icon name={icons.timer}/>
    <p role="status">
      <button class="link" on.click={selection.go_to_duty(tried.person.id, tried.late_duty)}>
        "Trying +{hours_text(tried.minutes)} for {tried.person.name} on {day_text(tried.duty.day())}."
      </button>
      " {wording.harms_text(trial.harmed)}"
    </p>
    <button class="small end" on.click={finish(is_kept: false)}>"Discard"</button>
    <button class="small primary" on.click={finish(is_kept: true)}>"Keep delay"</button>
  </div>
}

// The buttons are about to go, so the focus needs a new home.
fn finish(is_kept: Bool = false) {
  if is_kept { trial.keep() } else { trial.discard() }
  Window.focus("grid")
}

view Key() {
  <ul class="key" aria-label="Key">
    <li><b class="is-easy">"+3:10"</b>"delay it can absorb, and the limit reached first"</li>
    <li><b class="is-tight">"+0:45"</b>"under an hour"</li>
    <li><b class="is-breach">"−0:20"</b>"breaks a limit"</li>
    <li><b class="is-tight">"≥0:00"</b>"safe whatever blank days hold"</li>
    <li><b>"3:00 if rest"</b>"the delay if they're all rest"</li>
    <li><b class="is-unknown">"≤2:30"</b>"history missing"</li>
    <li>"Times are UTC"</li>
  </ul>
}
