// Every delay that's being tried, and every duty that they harm.
import icons { Icon }
import ../rules/clock { day_text, hours_text }
import ../rules/delay { Harm }
import ../rules/roster { Person }
import ../rules/trials { Delay }
import ../state/pointer
import ../state/selection
import ../state/store
import ../state/trial
import ./cover_list { CoverList }
import ./wording

pub view TriedList() {
  live delays = trial.delays.all.sorted_by(delay => (delay.lead.duty.report, top_row(delay)))

  <section id="tried" aria-labelledby="tried-title">
    <h3 id="tried-title">"Being tried"</h3>
    <ul class="delays">
      for delay in @delays key (delay.lead.person_id, delay.lead.duty.report) {
        <DelayRow delay={delay}/>
      }
    </ul>
    <ul class="harms" aria-label="Harmed duties">
      for it in trial.harmed key (it.row, it.harm.duty.report) {
        <HarmCard owner={trial.shown.people[it.row]} harm={it.harm}/>
      }
    </ul>
  </section>
}

// The highest row of those who report with the lead, so it's the same whichever of them that is.
fn top_row(delay: Delay) -> Size {
  together = delay.members.filter(member => member.duty.report == delay.lead.duty.report)
  together.filter_map(member => store.roster.row(member.person_id)).min()
    else panic("it's standing")
}

view DelayRow(delay: Delay) {
  live duty = delay.lead.duty
  live title = "{day_text(@duty.day())} · {wording.duty_name(@duty)}"
  live names = wording.names_text(delay.members, store.roster)

  <li class="delay">
    <span>
      <button class="link" on.click={selection.go_to_duty(delay.lead.person_id, @duty)}>
        {@title}
      </button>
      " "
      <small><b>"+{hours_text(delay.minutes)} {delay.kind.name}"</b>" for {@names}"</small>
    </span>
    <button
      class="ghost icon small"
      aria-label="Remove the delay for {@names}, {@title}"
      data-tip="Remove this delay"
      on.click={if pointer.is_first_click(event) { remove(delay) }}
    >
      <Icon name={icons.x}/>
    </button>
  </li>
}

// Its button is about to go, so the focus needs a new home.
fn remove(delay: Delay) {
  trial.remove(delay.lead)
  Window.focus("grid")
}

view HarmCard(owner: Person, harm: Harm) {
  <li class={if harm.is_certain() { "harm is-breach" } else { "harm is-unknown" }}>
    <b class="owner">{owner.name}</b>
    <button class="link" on.click={selection.go_to_duty(owner.id, harm.duty)}>
      "{day_text(harm.duty.day())} · {wording.duty_name(harm.duty)}"
    </button>
    for number, reading in harm.readings key number {
      <p class="broken">{wording.reading_text(reading)}</p>
    }
    <CoverList owner={owner} duty={harm.duty} is_short={true}/>
  </li>
}
