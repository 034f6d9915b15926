part of trials

// How much later a duty is released, and how much longer it flies.
spec fn shift(delays: [Delay], member: Member) -> (Int, Int) {
  delay = delays.first_where(delay => delay.has(member)) else return (0, 0)
  (delay.minutes, if delay.kind is :air { delay.minutes } else { 0 })
}

spec fn is_shifted(after: Entry, before: Entry, id: Int, delays: [Delay]) -> Bool {
  :duty(duty) = before else return after == before
  after is :duty(late)
    and (late.report, late.flight) == (duty.report, duty.flight)
    and (late.release - duty.release, late.flying - duty.flying)
      == shift(delays, Member { person_id: id, duty })
}

spec fn are_shifted(after: [Entry], before: [Entry], id: Int, delays: [Delay]) -> Bool {
  after.size == before.size
    and every at, entry in before { is_shifted(after[at], entry, id, delays) }
}

proof fn row_is_shifted(after: Roster, before: Roster, delays: [Delay], id: Int) {
  require is_roster_moved(after, before, delays)
  claim (after.person(id) is none) == (before.person(id) is none)
  claim if after.person(id) is some(late) and before.person(id) is some(person) {
    are_shifted(late.schedule.entries, person.schedule.entries, id, delays)
  }

  prove after.people.find_where(person => person.id == id)
    == before.people.find_where(person => person.id == id)
}

proof fn reports_stay(after: [Entry], before: [Entry], id: Int, delays: [Delay]) {
  require are_shifted(after, before, id, delays)
  claim have_same_reports(
    before.filter_map(entry => entry.as_duty()),
    after.filter_map(entry => entry.as_duty()),
  )

  if before.size > 0 {
    reports_stay(after[..after.size - 1], before[..before.size - 1], id, delays)
  }
}

// A duty is moved by the given duty's delay or by one that's left, and never by both.
proof fn shifts_add_up(delays: Delays, left: [Delay], given: Member, member: Member) {
  require are_left(left, delays.all, given)

  spec own = shift(delays.all.filter(delay => delay.has(given)), member)
  claim shift(delays.all, member) == (own.0 + shift(left, member).0, own.1 + shift(left, member).1)

  prove every one in delays.all {
    every other in delays.all {
      if one.has(member) and other.has(member) { one == other }
    }
  }
}

// Taking a duty between two lots of delays comes to the same as taking it after them all.
proof fn taking_commutes(
  saved: [Entry],
  bare: [Entry],
  covered: [Entry],
  kept: [Entry],
  shown: [Entry],
  id: Int,
  duty: Duty,
  own: [Delay],
  left: [Delay],
  all: [Delay],
) {
  require are_shifted(bare, saved, id, own) and has_taken(covered, bare, duty)
  require are_shifted(kept, covered, id, left) and are_shifted(shown, saved, id, all)
  require shift(left, Member { person_id: id, duty }) == (0, 0)
  require every member: Member {
    shift(all, member).0 == shift(own, member).0 + shift(left, member).0
      and shift(all, member).1 == shift(own, member).1 + shift(left, member).1
  }

  require every entry in bare { entry is not :duty(other) or other.report != duty.report }
  claim has_taken(kept, shown, duty)
}

proof fn keeping_is_safe(
  delays: Delays,
  left: Delays,
  given: Member,
  to: Int,
  saved: Roster,
  bare: Roster,
  shown: Roster,
  after: Roster,
  kept: Roster,
) {
  spec own = delays.all.filter(delay => delay.has(given))

  require every delay in delays.all {
    every member in delay.members { member.is_on(saved) }
  }

  require are_left(left.all, delays.all, given) and is_roster_moved(kept, after, left.all)
  require is_roster_moved(bare, saved, own) and is_roster_moved(shown, saved, delays.all)
  require could_take_on(shown, to, given.duty, saved.limits)
  require bare.person(to) is some(was)
    and after.person(to) is some(now)
    and has_taken(now.schedule.entries, was.schedule.entries, given.duty)

  claim if kept.person(to) is some(taker) and taker.schedule.timeline() returns line {
    is_workable(line, given.duty.report, saved.limits)
  }

  row_is_shifted(bare, saved, own, to)
  row_is_shifted(shown, saved, delays.all, to)
  row_is_shifted(kept, after, left.all, to)
  first = saved.person(to)?.schedule else return
  lighter = bare.person(to)?.schedule else return
  later = shown.person(to)?.schedule else return
  covered = after.person(to)?.schedule else return
  last = kept.person(to)?.schedule else return

  // The taker is free then, so none of their own duties or delays can pass for this one.
  prove every entry in later.entries {
    entry is not :duty(other) or other.report != given.duty.report
  }

  prove every at, entry in first.entries {
    entry is not :duty(other) or other.report != given.duty.report
  } by {
    prove is_shifted(later.entries[at], entry, to, delays.all)
  }

  prove every delay in delays.all { not delay.has(Member { person_id: to, duty: given.duty }) }
  prove every member: Member {
    shift(delays.all, member).0 == shift(own, member).0 + shift(left.all, member).0
      and shift(delays.all, member).1 == shift(own, member).1 + shift(left.all, member).1
  } by {
    shifts_add_up(delays, left.all, given, member)
  }

  taking_commutes(
    first.entries, lighter.entries, covered.entries, last.entries, later.entries, to, given.duty,
    own, left.all, delays.all,
  )
}

// Trading two duties that aren't delayed comes to the same before the delays as after them.
proof fn trading_commutes(
  saved: [Entry],
  traded: [Entry],
  kept: [Entry],
  shown: [Entry],
  id: Int,
  given: Duty,
  taken: Duty,
  left: [Delay],
  all: [Delay],
) {
  require has_traded(traded, saved, given, taken)
  require are_shifted(kept, traded, id, left) and are_shifted(shown, saved, id, all)
  require every member: Member { shift(left, member) == shift(all, member) }
  require shift(all, Member { person_id: id, duty: given }) == (0, 0)
  require shift(all, Member { person_id: id, duty: taken }) == (0, 0)
  claim every entry: Entry {
    kept.has(entry) == (entry == :duty(taken) or (shown.has(entry) and entry != :duty(given)))
  }
}

// If the delays are kept after a swap, each of its two rows is the one that was checked with them.
pub proof fn trade_is_kept(
  delays: Delays,
  left: [Delay],
  swapped: Member,
  given: Member,
  taken: Duty,
  saved: Roster,
  shown: Roster,
  after: Roster,
  kept: Roster,
  checked: Schedule,
) {
  spec id = given.person_id

  require every delay in delays.all {
    not delay.has(swapped)
      and not delay.has(given)
      and every member in delay.members { member.is_on(saved) }
  }

  require are_left(left, delays.all, swapped)
  require is_roster_moved(shown, saved, delays.all) and is_roster_moved(kept, after, left)
  require has_traded(row_of(after, id), row_of(saved, id), given.duty, taken)
  require has_traded(checked.entries, row_of(shown, id), given.duty, taken)

  claim kept.person(id)?.schedule == checked

  row_is_shifted(shown, saved, delays.all, id)
  row_is_shifted(kept, after, left, id)
  first = saved.person(id)?.schedule else return
  later = shown.person(id)?.schedule else return
  traded = after.person(id)?.schedule else return
  last = kept.person(id)?.schedule else return

  // No other duty of theirs reports with the one that they take, so no delay can pass to it.
  every_pair_is_in_order(traded.entries)
  prove traded.entries.has(:duty(taken))
  prove every entry in first.entries {
    entry is not :duty(other) or other.report != taken.report or other == given.duty
  } by {
    prove entry == :duty(given.duty) or traded.entries.has(entry)
  }

  prove every delay in delays.all { not delay.has(Member { person_id: id, duty: taken }) }
  prove every member: Member { shift(left, member) == shift(delays.all, member) } by {
    shifts_add_up(delays, left, swapped, member)
  }

  trading_commutes(
    first.entries, traded.entries, last.entries, later.entries, id, given.duty, taken, left,
    delays.all,
  )
  same_entries_same_order(last, checked)
}

// The duty that's taken was checked against the delayed one, and so leaves it room.
pub proof fn trade_leaves_room(
  delays: Delays,
  delay: Delay,
  member: Member,
  given: Member,
  taken: Duty,
  saved: Roster,
  shown: Roster,
  after: Roster,
  checked: Schedule,
) {
  spec id = given.person_id

  require delays.all.has(delay) and delay.members.has(member) and member.person_id == id
  require not delay.has(given) and is_roster_moved(shown, saved, delays.all)
  require has_traded(row_of(after, id), row_of(saved, id), given.duty, taken)
  require has_traded(checked.entries, row_of(shown, id), given.duty, taken)

  claim if can_run_late(saved, member, delay.minutes) { can_run_late(after, member, delay.minutes) }

  row_is_shifted(shown, saved, delays.all, id)
  first = saved.person(id)?.schedule else return
  later = shown.person(id)?.schedule else return
  at = first.entries.find(Entry.duty(member.duty)) else return
  prove delay.has(member) and shift(delays.all, member).0 == delay.minutes
  prove is_shifted(later.entries[at], :duty(member.duty), id, delays.all)
  prove checked.entries.has(later.entries[at]) and checked.entries.has(:duty(taken))
  has_no_clash(checked)
  prove later.entries[at] == :duty(taken) or go_together(later.entries[at], :duty(taken))
  prove taken.report <= member.duty.report or member.duty.release + delay.minutes <= taken.report
}
