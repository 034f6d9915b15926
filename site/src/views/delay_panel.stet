// Trying a delay on the current duty, and the list of what it harms.
import ../rules/clock { Minutes, day_text, hours_text, time_text }
import ../rules/delay { Harm, longest_delay }
import ../rules/outlook { Outlook }
import ../rules/roster { Person }
import ../rules/schedule { Duty }
import ../state/selection
import ../state/trial
import ./cover_list { CoverList }
import ./wording

// The slider covers the usual delays, and a longer one can be typed.
const slider_minutes = 6 * 60

// `owner`, `planned` and `found` are without any delay of this duty's, and `shown` is with it.
pub view DelayPanel(owner: Person, planned: Duty, shown: Duty, found: Outlook) {
  live minutes = shown.release - planned.release
  live room = longest_delay(owner.schedule, planned)
  live reach = min(@room, max(slider_minutes, @minutes))

  <section aria-labelledby="delay-title">
    <div class="title">
      <h3 id="delay-title">"Try a delay"</h3>
      <label class="input">
        <input
          type="number"
          aria-label="Delay in minutes"
          min="0"
          value={@minutes}
          on.change={trial.set_delay(owner, planned, value)}
        />
        <span>"min"</span>
      </label>
    </div>
    <input
      type="range"
      class="slider"
      class.hopeful={found is :unknown(_, _)}
      aria-label="Delay"
      aria-valuetext={hours_text(@minutes)}
      min="0"
      max={@reach}
      style.--absorbed={absorbed_share(found, @reach)}
      value={@minutes}
      on.input={trial.set_delay(owner, planned, value)}
    />
    if @minutes == 0 {
      <p class="muted">
        "Drag to make the release later, and see what it breaks."
        if trial.current is not none { " That replaces the delay that's being tried." }
      </p>
    } else {
      <p class="release">
        "Released {hours_text(@minutes)} late, at {time_text(shown.release)}. "
        if @minutes == @room { "There's no room for more. " }
        <b>{wording.harms_text(trial.harmed)}</b>
        if found is :within(slack, _) and not slack.is_certain and slack.minutes < @minutes {
          " Filling in the blank days may show more harm."
        }
      </p>
      <ul class="harms">
        for harm in trial.harmed key harm.duty.report { <HarmCard owner={owner} harm={harm}/> }
      </ul>
    }
  </section>
}

// How much of the slider's track comes before the first limit.
fn absorbed_share(found: Outlook, reach: Minutes) -> F64 {
  (:within(slack, _) | :unknown(_, slack)) = found else return 0.0
  if slack.minutes >= reach { 1.0 } else { F64(slack.minutes) / F64(reach) }
}

view HarmCard(owner: Person, harm: Harm) {
  <li class={if harm.is_certain() { "harm is-breach" } else { "harm is-unknown" }}>
    <button class="link" on.click={selection.go_to_duty(owner.id, harm.duty)}>
      "{day_text(harm.duty.day())} · {wording.duty_name(harm.duty)}"
    </button>
    for number, reading in harm.readings key number {
      <p class="broken">{wording.reading_text(reading)}</p>
    }
    <CoverList owner={owner} duty={harm.duty}/>
  </li>
}
