// The current duty's crew, and the figure that they set for their flight.
import ../rules/clock { day_text, minutes_a_day }
import ../rules/crew { Figure, FlightFigure, Member, flight_figure }
import ../rules/outlook { Slack }
import ../rules/schedule { Duty }
import ../state/flight
import ../state/selection
import ../state/store
import ../state/trial
import ./wording

// The figures leave out the flight's own delay, so that they hold still above the slider.
pub view CrewList(name: Str) {
  live figures = trial.figures_before_delay(flight.crew)
  live found = flight_figure(@figures)
  live doubted = @figures.filter(it => it.outlook is :unknown(_, _)).map(it => it.member)

  <section aria-labelledby="crew-title">
    <div class="title">
      <h3 id="crew-title">"{name}'s crew of {flight.crew.size}"</h3>
      if trial.delays.has_any(flight.crew) { <small>"before its delay"</small> }
    </div>
    <div class="flight-figure is-{wording.tone_of(@found.outlook).name}">
      <strong>{wording.figure_text(@found.outlook)}</strong>
      <p>
        "Set by {@found.setter.person(store.roster).name}: {cause_text(@found)}."
        if @found.outlook is :unknown(_) {
          " That's if the blank days are rest. {duties_of(@doubted)} can't be confirmed."
        }
      </p>
    </div>
    <ul class="crew">
      for figure in @figures key figure.member.person_id { <MemberRow figure={figure}/> }
    </ul>
  </section>
}

view MemberRow(figure: Figure) {
  live person = figure.member.person(store.roster)

  <li class="is-{wording.tone_of(figure.outlook.gist()).name}">
    <button class="link" on.click={selection.go_to_duty(@person.id, figure.member.duty)}>
      {@person.name}
    </button>
    " "
    <small class="role">{@person.role}</small>
    " "
    <b>{wording.figure_text(figure.outlook.gist())}</b>
    " "
    <small class="cause">{wording.outlook_tag(figure.outlook)}</small>
  </li>
}

fn duties_of(members: [Member]) -> Text {
  names = wording.names_text(members, store.roster)
  if members.size == 1 { "{names}'s duty" } else { "The duties of {names}" }
}

fn cause_text(found: FlightFigure) -> Text {
  duty = found.setter.duty
  match found.outlook {
    :breach(reading) =>
      "{wording.limit_name(reading.limit).lower_ascii()}, on {day_text(duty.day())}"
    :unknown(slack) | :within(slack) => stop_text(slack, duty)
  }
}

fn stop_text(slack: Slack, duty: Duty) -> Text {
  last_day = day_text((duty.release + slack.minutes) / minutes_a_day)
  match slack.stop {
    :limit(limit, span) => {
      when = if span.is_known { "on" } else { "if there's a duty in the blank time from" }
      "{wording.limit_name(limit).lower_ascii()}, {when} {day_text(span.start / minutes_a_day)}"
    }
    :next_duty => "their next duty, on {last_day}"
    :blank_day => "a blank day, on {last_day}"
    :whole_day => "no limit, but their duty would last a whole day on {last_day}"
  }
}
