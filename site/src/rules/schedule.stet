// What the planner has entered for one person. A day with no entry is unknown.
import json { Json }
import ./clock { Day, Minute, Minutes, end_of_time, first_day, last_day, midnight, minutes_a_day }
import ./timeline { Span, Timeline, is_busy, is_unknown }

part proofs/schedule

pub data Duty { report: Minute, release: Minute, flying: Minutes, flight: Text = "" }
  where first_day <= report / minutes_a_day <= last_day
    and report < release < report + minutes_a_day
    and flying <= release - report

pub Duty is Json

// A duty belongs to the day on which it reports.
pub fn Duty.day(self) -> Day { @report / minutes_a_day }

pub fn Duty.span(self) -> Span {
  Span { start: @report, end: @release, flying: @flying, is_known: true }
}

// Both a day off and leave are rest, but someone on leave can't be asked to cover.
pub type Entry = duty(Duty) | off(Day) | leave(Day)
pub Entry is Json

pub fn Entry.day(self) -> Day {
  match self {
    :duty(duty) => duty.day()
    :off(day) | :leave(day) => day
  }
}

pub fn Entry.as_duty(self) -> Duty? {
  if self is :duty(duty) { duty } else { none }
}

fn Entry.start(self) -> Minute {
  if self is :duty(duty) { duty.report } else { midnight(@day()) }
}

// A duty that reports at 23:59 can last until 23:58 the next day.
const latest_release = minutes_a_day - 2

// After a blank day, this is the first minute that an entry vouches for. Until then they may be on
// a night duty that nobody has entered, since those can end on a day off or on leave too.
pub fn Entry.known_from(self) -> Minute {
  latest = midnight(@day()) + latest_release
  if self is :duty(duty) { min(duty.report, latest) } else { latest }
}

// Duties can share a day, but not a minute. Any other entry has its day to itself.
fn Entry.comes_before(self, later: Entry) -> Bool {
  if self is :duty(first) and later is :duty(second) { return first.release <= second.report }
  @day() < later.day()
}

pub type Schedule { pub readonly entries: List<Entry> = [] }
  claim every at in 1..@entries.size { @entries[at - 1].comes_before(@entries[at]) }

pub Schedule is Json

// An entry on this day can't be squared with an earlier one.
pub data Clash { day: Day }

pub fn Schedule.new() -> Schedule { Schedule {} }

// Two duties can't share a minute, and a day off or of leave has no other entry.
pub spec fn go_together(one: Entry, other: Entry) -> Bool {
  if one is :duty(first) and other is :duty(second) {
    return first.release <= second.report or second.release <= first.report
  }

  one.day() != other.day()
}

pub spec fn all_go_together(entries: [Entry]) -> Bool {
  every one in 0..entries.size {
    every other in 0..entries.size { one == other or go_together(entries[one], entries[other]) }
  }
}

pub spec fn is_in_sequence(entries: [Entry]) -> Bool {
  every at in 1..entries.size { entries[at - 1].comes_before(entries[at]) }
}

pub fn Schedule.of(take entries: List<Entry>) -> Schedule {
  claim succeeds == all_go_together(old entries)
  claim if succeeds { is_permutation(result.entries, old entries) }
  claim if succeeds and is_in_sequence(old entries) { result.entries == old entries }

  entries.sort_by(entry => entry.start())
  proof order_is_ignored(entries, old entries)
  for at in 1..entries.size {
    if not entries[at - 1].comes_before(entries[at]) { fail Clash { day: entries[at].day() } }
  }

  proof every_pair_is_in_order(entries)
  Schedule { entries }
}

pub proof fn has_no_clash(schedule: Schedule) { claim all_go_together(schedule.entries) }

pub proof fn same_entries_same_order(one: Schedule, other: Schedule) {
  require every entry: Entry { one.entries.has(entry) == other.entries.has(entry) }
  claim one == other

  same_members_sorted(one.entries, other.entries, (a, b) => a.start() < b.start())
}

pub fn Schedule.on(self, day: Int) -> List<Entry> { @entries.filter(entry => entry.day() == day) }

pub fn Schedule.duties(self) -> List<Duty> { @entries.filter_map(entry => entry.as_duty()) }

// Replaces whatever is on these days with `entries`.
pub fn Schedule.with_days(self, days: [Day], entries: [Entry]) -> Schedule {
  claim if succeeds {
    every entry: Entry {
      result.entries.has(entry)
        == (entries.has(entry) or (@entries.has(entry) and not days.has(entry.day())))
    }
  }

  Schedule.of(@entries.filter(entry => not days.has(entry.day())) + entries)
}

pub spec fn is_blank(entries: [Entry], minute: Minute) -> Bool {
  every entry in entries { entry.day() != minute / minutes_a_day }
}

pub spec fn is_on_duty(entries: [Entry], minute: Int) -> Bool {
  any entry in entries {
    entry is :duty(duty) and duty.report <= minute < duty.release
  }
}

pub spec fn has_day(entries: [Entry], day: Int) -> Bool {
  any entry in entries { entry.day() == day }
}

// Nobody knows about a blank day, or about as much of the next as a duty from it could take up,
// apart from any recorded duty that runs into them.
pub spec fn is_in_doubt(entries: [Entry], minute: Minute) -> Bool {
  day = minute / 1440
  is_in_reach = minute < day * 1440 + 1438 and every entry in entries {
    if entry is :duty(duty) and duty.day() == day { minute < duty.report }
  }

  not is_on_duty(entries, minute)
    and (not has_day(entries, day) or (not has_day(entries, day - 1) and is_in_reach))
}

pub fn Schedule.timeline(self) -> Timeline {
  claim never panics

  // Every duty is on the line, and it has no others.
  claim every entry in @entries {
    if entry is :duty(duty) { result.spans.has(duty.span()) }
  }

  claim every span in result.spans {
    if span.is_known {
      any entry in @entries { entry is :duty(duty) and duty.span() == span }
    }
  }

  // No minute of a blank day is ever rest, however long ago it was.
  claim every minute: Minute {
    if minute < end_of_time and is_blank(@entries, minute) { is_busy(result.spans, minute) }
  }

  // Those minutes and the ones that a night duty could run on into are unknown, and no others are.
  claim every minute: Minute {
    if minute < end_of_time {
      is_unknown(result.spans, minute) == is_in_doubt(@entries, minute)
    }
  }

  // Unknown time that's unbroken is one stretch.
  claim every span in result.spans { span.is_known or not is_unknown(result.spans, span.end) }

  proof every_pair_is_in_order(@entries)
  var line = Timeline()
  var blank_from: Minute = 0
  for at, entry in @entries {
    invariant blank_from == next_midnight(@entries, at)

    // The days so far have the right unknown time, and no later duty overlaps them.
    invariant is_laid_out(@entries, at, line)
    invariant every later in @entries[at..] {
      if later is :duty(duty) { line.end() <= duty.report }
    }

    spec before = line
    if blank_from < midnight(entry.day()) { add_unknown(edit line, blank_from, entry.known_from()) }
    if entry is :duty(duty) { line.add(duty.span()) }
    blank_from = midnight(entry.day()) + minutes_a_day
    proof lays_out_entry(@entries, at, before, line)
  }

  spec before_end = line
  add_unknown(edit line, blank_from, end_of_time)
  proof lays_out_end(@entries, before_end, line)
  line
}

// A night duty may already cover the beginning of the stretch.
fn add_unknown(edit line: Timeline, from: Minute, to: Minute) {
  start = max(from, line.end())
  if start < to { line.add(Span.unknown(start, to)) }
}
