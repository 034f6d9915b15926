// The grid of people against days.
import ../rules/clock { Day, format_day, date_of }
import ../rules/roster { Person }
import ../state/calendar
import ../state/store
import ./cell { DayContents }

pub view Grid() {
  <table class="roster" role="grid" aria-label="Duties">
    <thead>
      <tr>
        <th scope="col" class="name">"Crew"</th>
        for day in calendar.days { <DayHeading day={day}/> }
      </tr>
    </thead>
    <tbody>
      for person in store.roster.people { <Row person={person}/> }
    </tbody>
  </table>
}

view DayHeading(day: Day) {
  <th
    scope="col"
    class="day"
    class.weekend={date_of(day).weekday() > 5}
    aria-current={if day == store.today { "date" } else { none }}
  >
    <small>{format_day(day, "%a")}</small>
    " "
    <b>{format_day(day, "%-d %b")}</b>
  </th>
}

view Row(person: Person) {
  live line = person.schedule.timeline()

  <tr>
    <th scope="row" class="name">
      <b>{person.name}</b>
      <small>{person.role}</small>
    </th>
    for day in calendar.days {
      <td id="cell-{person.id}-{day}">
        <DayContents day={day} entries={person.schedule.on(day)} line={@line}/>
      </td>
    }
  </tr>
}
