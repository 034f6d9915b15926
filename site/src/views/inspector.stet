// The panel that explains the current cell, and lists the delays that are being tried.
import avatar { Avatar }
import icons { Icon }
import ../rules/clock { Day, day_text, hours_text }
import ../rules/crew { Member }
import ../rules/roster { Person, Place }
import ../rules/schedule { Entry }
import ../state/cursor
import ../state/editor
import ../state/flight
import ../state/selection
import ../state/store
import ../state/trial
import ./cover_list { CoverList }
import ./crew_list { CrewList }
import ./delay_panel { DelayPanel }
import ./readings { Readings }
import ./tried_list { TriedList }
import ./wording

pub view Inspector() {
  <aside class="inspector" aria-label="Current cell">
    if selection.person is some(person) and cursor.place is some(place) {
      <CurrentCell person={person} place={place}/>
    } else {
      <section><p>"Select a cell to see its details."</p></section>
    }
    if trial.is_trying { <TriedList/> }
    if cursor.places.size == 1
        and selection.person is some(person)
        and selection.duty is some(duty) {
      <section aria-labelledby="cover-title">
        <h3 id="cover-title">"Who could take this duty"</h3>
        <CoverList owner={person} duty={duty}/>
      </section>
      <Readings duty={duty}/>
    }
  </aside>
}

view CurrentCell(person: Person, place: Place) {
  <Heading person={person} day={place.day}/>
  if cursor.places.size > 1 {
    <BlockTools/>
  } else if flight.member is some(member) {
    <DutySummary member={member}/>
    if flight.crew.size > 1 { <CrewList name={member.duty.flight}/> }

    // With this key, the slider keeps its focus as its duty changes, but not for another duty.
    <DelayPanel key="{member.person_id} {member.duty.report}" member={member}/>
  } else {
    <FreeDay place={place} entry={selection.entries.first()}/>
  }
}

view Heading(person: Person, day: Day) {
  <header>
    <Avatar name={person.name}/>
    <hgroup>
      <h2>{person.name}</h2>
      <p>{day_text(day)}</p>
    </hgroup>
    <button class="small" on.click={editor.begin()}><Icon name={icons.pencil}/>"Edit cell"</button>
  </header>
}

// The summary leaves out the duty's own delay, so that it holds still above the slider.
view DutySummary(member: Member) {
  live found = trial.figures_before_delay([member])[0].outlook

  duty = member.duty

  <section aria-label="Duty">
    if selection.duties.size > 1 {
      <div class="segmented" role="group" aria-label="Duties on this day">
        for other in selection.duties key other.report {
          <button aria-pressed={other.report == duty.report} on.click={selection.pick(other)}>
            {wording.times_text(other)}
          </button>
        }
      </div>
    }
    <p class="facts">
      <b>{wording.duty_name(duty)}</b>
      " · {hours_text(duty.release - duty.report)} duty · {hours_text(duty.flying)} flying"
    </p>
    <div class="outlook is-{wording.tone_of(@found.gist()).name}">
      <strong>{wording.outlook_headline(@found)}</strong>
      <p>{wording.outlook_detail(@found)}</p>
    </div>
  </section>
}

view FreeDay(place: Place, entry: Entry?) {
  live follows_blank = selection.person?.schedule.on(place.day - 1).is_empty() else false

  <section aria-label="Day">
    match entry {
      some(rest) if @follows_blank => <div class="outlook is-unknown">
        <strong>
          {if rest is :leave(_) { "On leave" } else { "Day off" }}
        </strong>
        <p>
          "The day before is blank, and may have a night duty that ends on this one. So this isn't counted as rest until that day is filled in."
        </p>
      </div>
      some(:leave(_)) => <div class="outlook">
        <strong>"On leave"</strong>
        <p>"This counts as rest, and they won't be offered anyone's duty."</p>
      </div>
      some(_) => <div class="outlook">
        <strong>"Day off"</strong>
        <p>"This counts as rest, and they may be offered a colleague's duty."</p>
      </div>
      none => <div class="outlook is-unknown">
        <strong>"Unknown"</strong>
        <p>
          "Nothing is entered for this day, so it's never counted as rest. Type a duty, such as 0600-1430 6:15, or mark the day."
        </p>
      </div>
    }
    <div class="row">
      <button class="small" on.click={editor.fill([place], "off")}>"Mark as off"</button>
      <button class="small" on.click={editor.fill([place], "leave")}>"Mark as leave"</button>
      <button class="small" disabled={entry is none} on.click={editor.fill([place], "")}>
        "Clear"
      </button>
    </div>
  </section>
}

view BlockTools() {
  live blanks = cursor.places.filter(place => store.roster.entries_at(place).is_empty())

  <section aria-label="Selection">
    <div class="outlook">
      <strong>"{cursor.places.size} cells selected"</strong>
      <p>"They include {@blanks.size.with_noun("blank day", "blank days")}."</p>
    </div>
    <div class="row">
      <button class="small" disabled={@blanks.is_empty()} on.click={editor.fill(@blanks, "off")}>
        "Mark the blanks as off"
      </button>
      <button class="small" on.click={editor.fill(cursor.places, "leave")}>
        "Mark all as leave"
      </button>
      <button class="small" on.click={editor.fill(cursor.places, "")}>"Clear all"</button>
    </div>
  </section>
}
