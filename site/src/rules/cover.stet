// Whether someone could take on one more duty.
import ./clock { Day, Minute, minutes_a_day }
import ./limits { Limit, Reading, is_duty, keeps }
import ./schedule { Clash, Duty, Entry, Schedule }
import ./timeline { Span, Timeline }

// Why someone can't be offered.
pub type Obstacle = on_leave | on_duty | blank(day: Int) | limit(duty: Span, reading: Reading)

// Every duty that reports at `from` or later keeps every limit, even if all the unknown time was
// work.
pub spec fn is_workable(line: Timeline, from: Minute, limits: [Limit]) -> Bool {
  every at, span in line.spans {
    if span.is_known and span.start >= from {
      every limit in limits { keeps(line.spans, at, limit) }
    }
  }
}

// Returns the schedule with the duty added, or fails with the reason that it can't be.
pub fn with_cover(schedule: Schedule, duty: Duty, limits: [Limit]) -> Schedule fails Obstacle {
  claim if succeeds { is_workable(result.timeline(), duty.report, limits) }

  // They get the duty, and lose none of their own.
  claim if succeeds { result.entries.has(:duty(duty)) }
  claim if succeeds {
    every entry in schedule.entries {
      if entry is :duty(_) { result.entries.has(entry) }
    }
  }

  claim if schedule.entries.has(:leave(duty.day())) { fails }

  check_available(schedule, duty.day())
  check_available(schedule, (duty.release - 1) / minutes_a_day)
  kept = schedule.entries.filter(entry => entry != :off(duty.day()))
  covered = Schedule.of(kept + [Entry.duty(duty)]) catch Clash(_) { fail Obstacle.on_duty }
  line = covered.timeline()
  check_limits(line, duty.report, limits)
  check_no_blank_days(line, duty.report)
  covered
}

fn check_available(schedule: Schedule, day: Int) fails Obstacle {
  if not schedule.entries.any(entry => entry.day() == day) { fail Obstacle.blank(day) }
  if schedule.entries.any(entry => entry is :leave(_) and entry.day() == day) {
    fail Obstacle.on_leave
  }
}

fn check_limits(line: Timeline, from: Minute, limits: [Limit]) fails Obstacle {
  require every at, span in line.spans {
    if span.is_known { is_duty(line, at) }
  }

  claim succeeds == is_workable(line, from, limits)

  for at, span in line.spans {
    if not span.is_known or span.start < from { continue }
    for limit in limits {
      reading = limit.reading(line, at)
      if reading.verdict() is not :within { fail Obstacle.limit(span, reading) }
    }
  }
}

// A blank day between this duty and a later one may hide a duty that couldn't be checked.
fn check_no_blank_days(line: Timeline, from: Minute) fails Obstacle {
  if line.planned().spans.first_where(span => not span.is_known and span.start >= from)
      is some(gap) {
    fail Obstacle.blank(gap.start / minutes_a_day)
  }
}

// The schedule of someone who has given a duty away. Their day becomes a day off, unless it follows
// a blank one, since hours that were unknown mustn't turn into rest.
pub fn without(schedule: Schedule, duty: Duty) -> Schedule {
  day = duty.day()
  var left = schedule.on(day).filter(entry => entry != :duty(duty))
  if left.is_empty() and not schedule.on(day - 1).is_empty() { left.push(:off(day)) }
  schedule.with_days([day], left) catch _ { panic("fewer duties can't clash") }
}
