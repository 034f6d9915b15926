part of hand_overs

// Taking a duty between two lots of delays comes to the same as taking it after them all.
proof fn taking_commutes(
  saved: [Entry],
  base: [Entry],
  covered: [Entry],
  kept: [Entry],
  shown: [Entry],
  id: Int,
  duty: Duty,
  own: [Delay],
  left: [Delay],
  all: [Delay],
) {
  require are_shifted(base, saved, id, own) and has_taken(covered, base, duty)
  require are_shifted(kept, covered, id, left) and are_shifted(shown, saved, id, all)
  require shift(left, Member { person_id: id, duty }) == (0, 0)
  require every member: Member {
    shift(all, member).0 == shift(own, member).0 + shift(left, member).0
      and shift(all, member).1 == shift(own, member).1 + shift(left, member).1
  }

  require every entry in base { entry is not :duty(other) or other.report != duty.report }
  claim has_taken(kept, shown, duty)
}

proof fn keeping_is_safe(
  trial: Trial,
  left: Delays,
  given: Member,
  to: Int,
  base: Roster,
  after: Roster,
  kept: Roster,
) {
  spec own = trial.delays.all.filter(delay => delay.has(given))

  require are_left(left.all, trial.delays.all, given) and is_roster_moved(kept, after, left.all)
  require is_roster_moved(base, trial.saved, own)
  require could_take_on(trial.shown, to, given.duty, trial.saved.limits)
  require base.person(to) is some(was)
    and after.person(to) is some(now)
    and has_taken(now.schedule.entries, was.schedule.entries, given.duty)

  claim is_workable_on(kept, to, given.duty, trial.saved.limits)

  row_is_shifted(base, trial.saved, own, to)
  row_is_shifted(trial.shown, trial.saved, trial.delays.all, to)
  row_is_shifted(kept, after, left.all, to)
  first = trial.saved.person(to)?.schedule else return
  lighter = base.person(to)?.schedule else return
  later = trial.shown.person(to)?.schedule else return
  covered = after.person(to)?.schedule else return
  last = kept.person(to)?.schedule else return

  // The taker is free then, so none of their own duties or delays can pass for this one.
  prove every at, entry in first.entries {
    entry is not :duty(other) or other.report != given.duty.report
  } by {
    prove is_shifted(later.entries[at], entry, to, trial.delays.all)
  }

  prove every delay in trial.delays.all {
    not delay.has(Member { person_id: to, duty: given.duty })
  }

  prove every member: Member {
    shift(trial.delays.all, member).0 == shift(own, member).0 + shift(left.all, member).0
      and shift(trial.delays.all, member).1 == shift(own, member).1 + shift(left.all, member).1
  } by {
    shifts_add_up(trial.delays, left.all, given, member)
  }

  taking_commutes(
    first.entries, lighter.entries, covered.entries, last.entries, later.entries, to, given.duty,
    own, left.all, trial.delays.all,
  )
}
