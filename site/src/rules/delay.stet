// Making one duty run late, and what that does to the rest of the row.
import ./clock { Minutes }
import ./limits { Limit, Reading }
import ./margin { DelayKind, is_harmed, room }
import ./outlook { position, readings }
import ./schedule { Duty, Entry, Schedule }

// A duty can't be delayed into the next one, or so that it lasts a whole day.
pub fn longest_delay(schedule: Schedule, duty: Duty) -> Minutes {
  line = schedule.timeline().known()
  room(line, position(line, duty))
}

pub fn late_by(duty: Duty, minutes: Minutes, kind: DelayKind) -> Duty {
  Duty { ..duty, release: duty.release + minutes, flying: duty.flying + kind.flying(minutes) }
}

// This is none if the schedule doesn't have the duty, or hasn't room for the delay.
pub fn with_delay(schedule: Schedule, duty: Duty, minutes: Minutes, kind: DelayKind) -> Schedule? {
  at = try schedule.entries.find(Entry.duty(duty))
  if minutes > longest_delay(schedule, duty) { return none }
  var entries = schedule.entries
  entries[at] = :duty(late_by(duty, minutes, kind))
  Schedule.of(entries) catch _ { panic("there was room for the delay") }
}

// A duty as it is after a delay, with the limits that the delay breaks, puts in doubt or breaks
// further.
pub data Harm { duty: Duty, readings: List<Reading> }

pub fn Harm.is_certain(self) -> Bool { @readings.any(reading => reading.verdict() is :breach) }

// The two schedules have the same duties, one of which is longer in the second.
pub fn harms(before: Schedule, after: Schedule, limits: [Limit]) -> List<Harm> {
  (line_before, line_after) = (before.timeline(), after.timeline())
  (duties_before, duties_after) = (before.duties(), after.duties())
  var found = List<Harm>()
  var is_reached = false
  for at, duty in duties_after {
    is_reached = is_reached or duty != duties_before[at]
    if not is_reached { continue }
    worse =
      worsened(readings(line_before, duties_before[at], limits), readings(line_after, duty, limits))
    if not worse.is_empty() { found.push(Harm { duty, readings: worse }) }
  }

  found
}

fn worsened(before: [Reading], after: [Reading]) -> List<Reading> {
  var found = List<Reading>()
  for at, reading in after {
    if is_harmed(before[at].worst.spare, reading.worst.spare)
        or is_harmed(before[at].best.spare, reading.best.spare) {
      found.push(reading)
    }
  }

  found
}
