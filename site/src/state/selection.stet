// The person and the duty that the cursor is on, with the delays that are being tried.
import ../rules/roster { Person, Place }
import ../rules/schedule { Duty, Entry }
import ../rules/timeline { Timeline }
import ./cursor
import ./trial

// Which of a day's duties was last picked, by its time of report.
var picked_report: Int? = none

pub live person: Person? = if cursor.place is some(place) {
  trial.shown.person(place.person_id)
} else {
  none
}

pub live line: Timeline = @person?.schedule.timeline() else Timeline()

pub live entries: List<Entry> = if cursor.place is some(place) {
  trial.shown.entries_at(place)
} else {
  []
}

pub live duties: List<Duty> = @entries.filter_map(entry => entry.as_duty())
pub live duty: Duty? = duty_among(@duties, @picked_report)

fn duty_among(duties: [Duty], report: Int?) -> Duty? {
  duties.first_where(duty => duty.report == report) else try duties.first()
}

pub fn pick(duty: Duty) { @picked_report = duty.report }

pub fn go_to_duty(person_id: Int, duty: Duty) {
  cursor.go_to(Place { person_id, day: duty.day() })
  pick(duty)
}
