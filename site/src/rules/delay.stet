// Making one duty run late, and what that does to the rest of the row.
import ./clock { Minutes }
import ./limits { Limit, Reading }
import ./margin { DelayKind, is_harmed, room }
import ./outlook { position, readings }
import ./schedule { Duty, Entry, Schedule, is_in_sequence }
import ./timeline { Timeline }

part proofs/delay

// A duty can't be delayed into the next one, or so that it lasts a whole day.
pub spec fn has_room(entries: [Entry], duty: Duty, minutes: Int) -> Bool {
  release = duty.release + minutes
  release - duty.report < 1440 and every entry in entries {
    if entry is :duty(other) and other.report > duty.report { release <= other.report }
  }
}

// One duty is released later, and flies for longer if the delay is in the air. Nothing else moves.
pub spec fn is_delayed(
  after: [Entry],
  before: [Entry],
  duty: Duty,
  minutes: Int,
  kind: DelayKind,
) -> Bool {
  before.has(:duty(duty)) and after.size == before.size and every at, entry in before {
    if entry != :duty(duty) {
      after[at] == entry
    } else {
      after[at] is :duty(late)
        and (late.report, late.flight) == (duty.report, duty.flight)
        and late.release == duty.release + minutes
        and late.flying
          == duty.flying + match kind {
            :ground => 0
            :air => minutes
          }
    }
  }
}

pub fn longest_delay(schedule: Schedule, duty: Duty) -> Minutes {
  claim has_room(schedule.entries, duty, result)
    and not has_room(schedule.entries, duty, result + 1)

  line = schedule.timeline().known()
  room(line, position(line, duty))
}

pub fn late_by(duty: Duty, minutes: Minutes, kind: DelayKind) -> Duty {
  Duty { ..duty, release: duty.release + minutes, flying: duty.flying + kind.flying(minutes) }
}

// This is none if the schedule doesn't have the duty, or hasn't room for the delay.
pub fn with_delay(schedule: Schedule, duty: Duty, minutes: Minutes, kind: DelayKind) -> Schedule? {
  claim (result is not none)
    == (schedule.entries.has(:duty(duty)) and has_room(schedule.entries, duty, minutes))
  claim if result is some(late) {
    is_delayed(late.entries, schedule.entries, duty, minutes, kind)
  }

  at = try schedule.entries.find(Entry.duty(duty))
  if minutes > longest_delay(schedule, duty) { return none }
  var entries = copy schedule.entries
  entries[at] = :duty(late_by(duty, minutes, kind))
  prove is_in_sequence(entries)
  Schedule.of(entries) catch _ { panic("there was room for the delay") }
}

// A duty as it is after a delay, with the limits that the delay breaks, puts in doubt or breaks
// further.
pub data Harm { duty: Duty, readings: List<Reading> }

pub fn Harm.is_certain(self) -> Bool { @readings.any(reading => reading.verdict() is :breach) }

// The duty that reports at this minute is over a limit on the second line, and wasn't on the first,
// or not by as much.
pub spec fn is_worse_on(before: Timeline, after: Timeline, report: Int, limit: Limit) -> Bool {
  any was in 0..before.spans.size {
    any now in 0..after.spans.size {
      before.spans[was].is_known
        and before.spans[was].start == report
        and after.spans[now].is_known
        and after.spans[now].start == report
        and limit.gauge(after, now).spare < min(0, limit.gauge(before, was).spare)
    }
  }
}

// That's so with the unknown time as work, or with it as rest.
pub spec fn is_hurt(before: Timeline, after: Timeline, report: Int, limit: Limit) -> Bool {
  is_worse_on(before, after, report, limit)
    or is_worse_on(before.known(), after.known(), report, limit)
}

pub spec fn is_listed(list: [Harm], report: Int, limit: Limit) -> Bool {
  any harm in list {
    harm.duty.report == report and any reading in harm.readings { reading.limit == limit }
  }
}

// The duty at this position is the first that differs, or comes after it.
pub spec fn is_affected(before: [Duty], after: [Duty], at: Int) -> Bool {
  any first in 0..=at {
    first < min(before.size, after.size) and before[first] != after[first]
  }
}

pub spec fn have_same_reports(before: [Duty], after: [Duty]) -> Bool {
  before.size == after.size and every at, duty in after { duty.report == before[at].report }
}

// The list has just what's hurt among the first `count` duties, from the one that changed on.
pub spec fn lists_the_hurt(
  list: [Harm],
  before: Schedule,
  after: Schedule,
  limits: [Limit],
  count: Int,
) -> Bool {
  (was, now) = (before.duties(), after.duties())
  (line_before, line_after) = (before.timeline(), after.timeline())
  has_all = every at, duty in now {
    every limit in limits {
      if at < count
          and is_affected(was, now, at)
          and is_hurt(line_before, line_after, duty.report, limit) {
        is_listed(list, duty.report, limit)
      }
    }
  }

  has_no_other = every harm in list {
    harm.readings.size > 0
      and (any at, duty in now { duty == harm.duty and is_affected(was, now, at) })
      and every reading in harm.readings {
        limits.has(reading.limit)
          and is_hurt(line_before, line_after, harm.duty.report, reading.limit)
      }
  }

  has_all and has_no_other
}

// The two schedules have the same duties, one of which is longer in the second.
pub fn harms(before: Schedule, after: Schedule, limits: [Limit]) -> List<Harm> {
  claim if have_same_reports(before.duties(), after.duties()) {
    lists_the_hurt(result, before, after, limits, after.duties().size)
  }

  // The figures in the list are those with the delay.
  claim every harm in result {
    every reading in harm.readings { readings(after.timeline(), harm.duty, limits).has(reading) }
  }

  (line_before, line_after) = (before.timeline(), after.timeline())
  (duties_before, duties_after) = (before.duties(), after.duties())
  var found = List<Harm>()
  var is_reached = false
  for at, duty in duties_after {
    invariant if have_same_reports(duties_before, duties_after) {
      is_reached == is_affected(duties_before, duties_after, at - 1)
        and lists_the_hurt(found, before, after, limits, at)
    }

    is_reached = is_reached or duty != duties_before[at]
    if not is_reached { continue }
    worse =
      worsened(readings(line_before, duties_before[at], limits), readings(line_after, duty, limits))
    proof worsened_is_hurt(line_before, line_after, duties_before[at], duty, limits, worse)
    if not worse.is_empty() { found.push(Harm { duty, readings: worse }) }
  }

  found
}

fn worsened(before: [Reading], after: [Reading]) -> List<Reading> {
  claim before.size >= after.size and is_worsened(result, before, after)

  var found = List<Reading>()
  for at, reading in after {
    if is_harmed(before[at].worst.spare, reading.worst.spare)
        or is_harmed(before[at].best.spare, reading.best.spare) {
      found.push(reading)
    }
  }

  found
}
