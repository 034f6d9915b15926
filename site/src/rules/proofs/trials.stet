part of trials

// How much later a duty is released, and how much longer it flies.
spec fn shift(delays: [Delay], member: Member) -> (Int, Int) {
  delay = delays.first_where(delay => delay.has(member)) else return (0, 0)
  (delay.minutes, if delay.kind is :air { delay.minutes } else { 0 })
}

spec fn is_shifted(after: Entry, before: Entry, id: Int, delays: [Delay]) -> Bool {
  :duty(duty) = before else return after == before
  after is :duty(late)
    and (late.report, late.flight) == (duty.report, duty.flight)
    and (late.release - duty.release, late.flying - duty.flying)
      == shift(delays, Member { person_id: id, duty })
}

spec fn are_shifted(after: [Entry], before: [Entry], id: Int, delays: [Delay]) -> Bool {
  after.size == before.size
    and every at, entry in before { is_shifted(after[at], entry, id, delays) }
}

proof fn row_is_shifted(after: Roster, before: Roster, delays: [Delay], id: Int) {
  require is_roster_moved(after, before, delays)
  claim (after.person(id) is none) == (before.person(id) is none)
  claim if after.person(id) is some(late) and before.person(id) is some(person) {
    are_shifted(late.schedule.entries, person.schedule.entries, id, delays)
  }

  prove after.people.find_where(person => person.id == id)
    == before.people.find_where(person => person.id == id)
}

proof fn reports_stay(after: [Entry], before: [Entry], id: Int, delays: [Delay]) {
  require are_shifted(after, before, id, delays)
  claim have_same_reports(
    before.filter_map(entry => entry.as_duty()),
    after.filter_map(entry => entry.as_duty()),
  )

  if before.size > 0 {
    reports_stay(after[..after.size - 1], before[..before.size - 1], id, delays)
  }
}

// A duty is moved by the given duty's delay or by one that's left, and never by both.
proof fn shifts_add_up(delays: Delays, left: [Delay], given: Member, member: Member) {
  require are_left(left, delays.all, given)

  spec own = shift(delays.all.filter(delay => delay.has(given)), member)
  claim shift(delays.all, member) == (own.0 + shift(left, member).0, own.1 + shift(left, member).1)

  prove every one in delays.all {
    every other in delays.all {
      if one.has(member) and other.has(member) { one == other }
    }
  }
}

// Taking a duty between two lots of delays comes to the same as taking it after them all.
proof fn taking_commutes(
  saved: [Entry],
  bare: [Entry],
  covered: [Entry],
  kept: [Entry],
  shown: [Entry],
  id: Int,
  duty: Duty,
  own: [Delay],
  left: [Delay],
  all: [Delay],
) {
  require are_shifted(bare, saved, id, own) and has_taken(covered, bare, duty)
  require are_shifted(kept, covered, id, left) and are_shifted(shown, saved, id, all)
  require shift(left, Member { person_id: id, duty }) == (0, 0)
  require every member: Member {
    shift(all, member).0 == shift(own, member).0 + shift(left, member).0
      and shift(all, member).1 == shift(own, member).1 + shift(left, member).1
  }

  require every entry in bare { entry is not :duty(other) or other.report != duty.report }
  claim has_taken(kept, shown, duty)
}

proof fn keeping_is_safe(
  delays: Delays,
  left: Delays,
  given: Member,
  to: Int,
  saved: Roster,
  bare: Roster,
  shown: Roster,
  after: Roster,
  kept: Roster,
) {
  spec own = delays.all.filter(delay => delay.has(given))

  require every delay in delays.all {
    every member in delay.members { member.is_on(saved) }
  }

  require are_left(left.all, delays.all, given) and is_roster_moved(kept, after, left.all)
  require is_roster_moved(bare, saved, own) and is_roster_moved(shown, saved, delays.all)
  require could_take_on(shown, to, given.duty, saved.limits)
  require bare.person(to) is some(was)
    and after.person(to) is some(now)
    and has_taken(now.schedule.entries, was.schedule.entries, given.duty)

  claim if kept.person(to) is some(taker) and taker.schedule.timeline() returns line {
    is_workable(line, given.duty.report, saved.limits)
  }

  row_is_shifted(bare, saved, own, to)
  row_is_shifted(shown, saved, delays.all, to)
  row_is_shifted(kept, after, left.all, to)
  first = saved.person(to)?.schedule else return
  lighter = bare.person(to)?.schedule else return
  later = shown.person(to)?.schedule else return
  covered = after.person(to)?.schedule else return
  last = kept.person(to)?.schedule else return

  // The taker is free then, so none of their own duties or delays can pass for this one.
  prove every entry in later.entries {
    entry is not :duty(other) or other.report != given.duty.report
  }

  prove every at, entry in first.entries {
    entry is not :duty(other) or other.report != given.duty.report
  } by {
    prove is_shifted(later.entries[at], entry, to, delays.all)
  }

  prove every delay in delays.all { not delay.has(Member { person_id: to, duty: given.duty }) }
  prove every member: Member {
    shift(delays.all, member).0 == shift(own, member).0 + shift(left.all, member).0
      and shift(delays.all, member).1 == shift(own, member).1 + shift(left.all, member).1
  } by {
    shifts_add_up(delays, left.all, given, member)
  }

  taking_commutes(
    first.entries, lighter.entries, covered.entries, last.entries, later.entries, to, given.duty,
    own, left.all, delays.all,
  )
}
