// What's drawn in one cell of the grid.
import ../rules/clock { Day, hours_text, midnight, minutes_a_day }
import ../rules/crew { Member }
import ../rules/outlook { outlook }
import ../rules/schedule { Duty, Entry }
import ../rules/timeline { Timeline }
import ../state/flight
import ../state/pointer
import ../state/store
import ../state/trial
import ./wording

pub view DayContents(person_id: Int, day: Day, entries: List<Entry>, line: Timeline) {
  <DayStrip day={day} line={line}/>
  if entries.is_empty() {
    <div class="blank">
      <span aria-hidden="true">"?"</span><span class="sr-only">"unknown"</span>
    </div>
  }
  for number, entry in entries key number {
    match entry {
      :off(_) => <div class="off">"off"</div>
      :leave(_) => <div class="leave">"leave"</div>
      :duty(duty) => <DutyTile person_id={person_id} duty={duty} line={line}/>
    }
  }
}

// The day's 24 hours, with a bar for each duty. A night duty's bar carries on into the next cell.
view DayStrip(day: Day, line: Timeline) {
  live from = midnight(day)
  live to = @from + minutes_a_day

  <div class="strip" aria-hidden="true">
    for span in line.spans.filter(it => it.start < @to and @from < it.end) key span.start {
      <i
        class.unknown={not span.is_known}
        style.left="{share_of_day(max(span.start, @from) - @from)}%"
        style.width="{share_of_day(span.inside(:duty, @from, @to))}%"
      ></i>
    }
  </div>
}

fn share_of_day(minutes: Int) -> F64 { F64(minutes) * 100.0 / F64(minutes_a_day) }

view DutyTile(person_id: Int, duty: Duty, line: Timeline) {
  live found = outlook(line, duty, trial.kind, store.limits)
  live is_in_crew = flight.crew.any(member => member.is_same(Member { person_id, duty }))
  live is_harmed = trial.harmed.any(it => it.harm.duty == duty and it.person_id == person_id)

  <div
    class="duty is-{wording.tone_of(@found.gist()).name}"
    class.late={trial.delays.of(Member { person_id, duty }) is not none}
    class.harmed={@is_harmed}
    on.mousedown={await pointer.press_duty(duty, event)}
  >
    <span class="times">{wording.times_text(duty)}</span>
    <span class="flight">
      <span>{duty.flight}</span>
      <span><span class="sr-only">"flying "</span>{hours_text(duty.flying)}</span>
    </span>
    <strong class="figure">{wording.figure_text(@found.gist())}</strong>
    <span class="tag">{wording.outlook_tag(@found)}</span>
    if wording.second_figure(@found) is some(figure) { <span class="hope">{figure}</span> }
    if @is_in_crew {
      <span class="crew-mark"><span class="sr-only">"in the selected crew"</span></span>
    }
  </div>
}
