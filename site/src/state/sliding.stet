// The window that slides across every row: which limit it belongs to, and where it ends.
import ../rules/clock { Minute, midnight, minutes_a_day }
import ../rules/curve { Rolling, rolling_limits }
import ./calendar
import ./cursor
import ./selection
import ./store

var chosen: Rolling? = none

// Where the pointer or the keys have put the window's end on the chart, from 0 at its left to 1 at
// its right.
var pointed: F64? = none

pub live choices = rolling_limits(store.limits)

pub live choice: Rolling? = if @chosen is some(limit) and @choices.has(limit) {
  limit
} else {
  none
}

// This goes by the saved roster, so that the chart doesn't switch in the middle of a trial.
live tightest: Rolling? = if selection.person is some(person) {
  tightest_for(person.id)
} else {
  none
}

pub live limit: Rolling? = if @choice is none { @tightest } else { @choice }

pub live end: Minute = if @pointed is some(share) {
  calendar.minute_at(share)
} else if selection.duty is some(duty) {
  duty.span().peak(@limit?.work else :duty)
} else {
  midnight(cursor.place?.day else calendar.first_shown) + minutes_a_day
}

fn tightest_for(person_id: Int) -> Rolling? {
  line = (try store.roster.person(person_id)).schedule.timeline()
  try @choices.max_by(rolling => rolling.nearness(line, calendar.stretch))
}

// With none, the chart follows whichever limit the current person comes nearest to.
pub fn choose(limit: Rolling?) { @chosen = limit }

pub fn point_at(share: F64?) { @pointed = share }

pub fn move_to(minute: Int) { @pointed = calendar.share_across(minute) }
