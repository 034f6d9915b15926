// Whether someone could take on one more duty.
import ./clock { Minute, end_of_time, minutes_a_day }
import ./limits { Limit, Reading, is_duty, keeps }
import ./schedule {
  Clash, Duty, Entry, Schedule, all_go_together, has_day, has_no_clash, is_in_doubt, is_on_duty,
  same_entries_same_order,
}
import ./timeline { Span, Timeline, is_in_order, is_unknown }

part proofs/cover

// Why someone can't be offered.
pub type Obstacle = on_leave | on_duty | blank(day: Int) | limit(duty: Span, reading: Reading)

// Every duty that reports at `from` or later keeps every limit, even if all the unknown time was
// work.
pub spec fn is_workable(line: Timeline, from: Minute, limits: [Limit]) -> Bool {
  every at, span in line.spans {
    if span.is_known and span.start >= from {
      every limit in limits { keeps(line.spans, at, limit) }
    }
  }
}

// The duty takes the place of a day off, and nothing else changes.
pub spec fn has_taken(after: [Entry], before: [Entry], duty: Duty) -> Bool {
  not before.has(:duty(duty)) and every entry: Entry {
    after.has(entry) == (entry == :duty(duty) or (before.has(entry) and entry != :off(duty.day())))
  }
}

// No hour that was unknown has become rest, or anything else.
pub spec fn keeps_doubts(after: [Entry], before: [Entry]) -> Bool {
  every minute: Minute {
    if is_in_doubt(before, minute) { is_in_doubt(after, minute) }
  }
}

// They're recorded as off or working on the duty's days, and known to have nothing on during it.
pub spec fn is_free(entries: [Entry], duty: Duty) -> Bool {
  (first, last) = (duty.report / 1440, (duty.release - 1) / 1440)
  has_day(entries, first)
    and has_day(entries, last)
    and not is_in_doubt(entries, duty.report)
    and every entry in entries {
      match entry {
        :duty(own) => own.release <= duty.report or duty.release <= own.report
        :leave(day) => day != first and day != last
        :off(_) => true
      }
    }
}

// No day is blank from this duty's up to their last.
pub spec fn is_recorded_ahead(entries: [Entry], duty: Duty) -> Bool {
  every entry in entries {
    if entry is :duty(later) {
      every day in duty.day()..later.day() { has_day(entries, day) }
    }
  }
}

pub spec fn could_take(schedule: Schedule, duty: Duty, limits: [Limit]) -> Bool {
  would_keep_limits = every covered: Schedule {
    if has_taken(covered.entries, schedule.entries, duty) {
      is_workable(covered.timeline(), duty.report, limits)
    }
  }

  is_free(schedule.entries, duty)
    and is_recorded_ahead(schedule.entries, duty)
    and would_keep_limits
}

// Returns the schedule with the duty added, or fails with the reason that it can't be.
pub fn with_cover(schedule: Schedule, duty: Duty, limits: [Limit]) -> Schedule fails Obstacle {
  claim if succeeds { is_workable(result.timeline(), duty.report, limits) }

  claim succeeds == could_take(schedule, duty, limits)
  claim if succeeds { has_taken(result.entries, schedule.entries, duty) }
  claim if succeeds { keeps_doubts(result.entries, schedule.entries) }

  check_available(schedule, duty.day())
  check_available(schedule, (duty.release - 1) / minutes_a_day)
  kept = schedule.entries.filter(entry => entry != :off(duty.day()))
  proof clashes_only_with_a_duty(schedule, duty, kept)
  covered = Schedule.of(kept + [Entry.duty(duty)]) catch Clash(_) { fail Obstacle.on_duty }
  line = covered.timeline()
  prove has_taken(covered.entries, schedule.entries, duty)
  prove every other: Schedule {
    if has_taken(other.entries, schedule.entries, duty) { other == covered }
  } by {
    same_entries_same_order(other, covered)
  }

  proof gap_is_a_blank_day(covered.entries, schedule.entries, duty, line.spans)
  check_limits(line, duty.report, limits)
  check_no_blank_days(line, duty.report)
  check_report_is_known(schedule, duty)
  proof taking_keeps_doubts(covered.entries, schedule.entries, duty)
  covered
}

fn check_available(schedule: Schedule, day: Int) fails Obstacle {
  if not schedule.entries.any(entry => entry.day() == day) { fail Obstacle.blank(day) }
  if schedule.entries.any(entry => entry is :leave(_) and entry.day() == day) {
    fail Obstacle.on_leave
  }
}

// After a blank day, someone may still be on a night duty.
fn check_report_is_known(schedule: Schedule, duty: Duty) fails Obstacle {
  proved require has_day(schedule.entries, duty.day())
    and not is_on_duty(schedule.entries, duty.report)
  claim fails == is_in_doubt(schedule.entries, duty.report)

  day = duty.day()
  is_too_soon = schedule.on(day).all(entry => duty.report < entry.known_from())
  if is_too_soon and schedule.on(day - 1).is_empty() { fail Obstacle.blank(day - 1) }
}

fn check_limits(line: Timeline, from: Minute, limits: [Limit]) fails Obstacle {
  require every at, span in line.spans {
    if span.is_known { is_duty(line, at) }
  }

  claim succeeds == is_workable(line, from, limits)

  for at, span in line.spans {
    if not span.is_known or span.start < from { continue }
    for limit in limits {
      reading = limit.reading(line, at)
      if reading.verdict() is not :within { fail Obstacle.limit(span, reading) }
    }
  }
}

spec fn has_gap(spans: [Span], from: Minute) -> Bool {
  any gap in spans {
    not gap.is_known
      and gap.start >= from
      and any later in spans { later.is_known and gap.start < later.start }
  }
}

// A blank day between this duty and a later one may hide a duty that couldn't be checked.
fn check_no_blank_days(line: Timeline, from: Minute) fails Obstacle {
  claim fails == has_gap(line.spans, from)

  if line.planned().spans.first_where(span => not span.is_known and span.start >= from)
      is some(gap) {
    fail Obstacle.blank(gap.start / minutes_a_day)
  }
}

// The duty has gone, and nothing else changes, except that a day which it leaves empty is off.
pub spec fn has_given(after: [Entry], before: [Entry], duty: Duty) -> Bool {
  day = duty.day()
  is_freed = every entry in before { entry.day() != day or entry == :duty(duty) }
  before.has(:duty(duty)) and every entry: Entry {
    after.has(entry)
      == (if entry == :off(day) { is_freed } else { before.has(entry) and entry != :duty(duty) })
  }
}

// The schedule of someone who has given a duty away.
pub fn without(schedule: Schedule, duty: Duty) -> Schedule {
  proved require schedule.entries.has(:duty(duty))
  claim has_given(result.entries, schedule.entries, duty)
  claim keeps_doubts(result.entries, schedule.entries)

  day = duty.day()
  var left = schedule.on(day).filter(entry => entry != :duty(duty))
  if left.is_empty() { left.push(:off(day)) }
  lighter = schedule.with_days([day], left) catch _ { panic("fewer duties can't clash") }
  proof gives_just_the_duty(lighter, schedule, duty, left)
  proof giving_keeps_doubts(lighter.entries, schedule.entries, duty)
  lighter
}

// They have one duty, and could take the other once that has gone.
pub spec fn could_trade(schedule: Schedule, given: Duty, taken: Duty, limits: [Limit]) -> Bool {
  schedule.entries.has(:duty(given)) and every lighter: Schedule {
    if has_given(lighter.entries, schedule.entries, given) { could_take(lighter, taken, limits) }
  }
}

// One duty takes the place of the other, and nothing else changes.
pub spec fn has_traded(after: [Entry], before: [Entry], given: Duty, taken: Duty) -> Bool {
  before.has(:duty(given))
    and (taken == given or not before.has(:duty(taken)))
    and every entry: Entry {
      after.has(entry) == (entry == :duty(taken) or (before.has(entry) and entry != :duty(given)))
    }
}

// The schedule of someone who gives one duty away, and takes another on the same day.
pub fn with_trade(schedule: Schedule, given: Duty, taken: Duty, limits: [Limit]) -> Schedule? {
  proved require given.day() == taken.day()
  claim (result is not none) == could_trade(schedule, given, taken, limits)
  claim if result is some(traded) {
    has_traded(traded.entries, schedule.entries, given, taken)
      and is_workable(traded.timeline(), taken.report, limits)
      and keeps_doubts(traded.entries, schedule.entries)
  }

  if not schedule.entries.has(Entry.duty(given)) { return none }
  lighter = without(schedule, given)
  prove every other: Schedule {
    if has_given(other.entries, schedule.entries, given) { other == lighter }
  } by {
    same_entries_same_order(other, lighter)
  }

  with_cover(lighter, taken, limits) catch _ { return none }
}
