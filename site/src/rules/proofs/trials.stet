part of trials

// How much later a duty is released, and how much longer it flies.
pub spec fn shift(delays: [Delay], member: Member) -> (Int, Int) {
  delay = delays.first_where(delay => delay.has(member)) else return (0, 0)
  (delay.minutes, if delay.kind is :air { delay.minutes } else { 0 })
}

pub spec fn is_shifted(after: Entry, before: Entry, id: Int, delays: [Delay]) -> Bool {
  :duty(duty) = before else return after == before
  after is :duty(late)
    and (late.report, late.flight) == (duty.report, duty.flight)
    and (late.release - duty.release, late.flying - duty.flying)
      == shift(delays, Member { person_id: id, duty })
}

pub spec fn are_shifted(after: [Entry], before: [Entry], id: Int, delays: [Delay]) -> Bool {
  after.size == before.size
    and every at, entry in before { is_shifted(after[at], entry, id, delays) }
}

pub proof fn row_is_shifted(after: Roster, before: Roster, delays: [Delay], id: Int) {
  require is_roster_moved(after, before, delays)
  claim (after.person(id) is none) == (before.person(id) is none)
  claim if after.person(id) is some(late) and before.person(id) is some(person) {
    are_shifted(late.schedule.entries, person.schedule.entries, id, delays)
  }
}

proof fn reports_stay(after: [Entry], before: [Entry], id: Int, delays: [Delay]) {
  require are_shifted(after, before, id, delays)
  claim have_same_reports(
    before.filter_map(entry => entry.as_duty()),
    after.filter_map(entry => entry.as_duty()),
  )

  if before.size > 0 {
    reports_stay(after[..after.size - 1], before[..before.size - 1], id, delays)
  }
}

// A duty is moved by the given duty's delay or by one that's left, and never by both.
pub proof fn shifts_add_up(delays: Delays, left: [Delay], given: Member, member: Member) {
  require are_left(left, delays.all, given)

  spec own = shift(delays.all.filter(delay => delay.has(given)), member)
  claim shift(delays.all, member) == (own.0 + shift(left, member).0, own.1 + shift(left, member).1)

  prove every one in delays.all {
    every other in delays.all {
      if one.has(member) and other.has(member) { one == other }
    }
  }
}
