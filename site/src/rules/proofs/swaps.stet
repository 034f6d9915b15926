part of swaps

// Trading two duties that aren't delayed comes to the same before the delays as after them.
proof fn trading_commutes(
  saved: [Entry],
  traded: [Entry],
  kept: [Entry],
  shown: [Entry],
  id: Int,
  given: Duty,
  taken: Duty,
  left: [Delay],
  all: [Delay],
) {
  require has_traded(traded, saved, given, taken)
  require are_shifted(kept, traded, id, left) and are_shifted(shown, saved, id, all)
  require every member: Member { shift(left, member) == shift(all, member) }
  require shift(all, Member { person_id: id, duty: given }) == (0, 0)
  require shift(all, Member { person_id: id, duty: taken }) == (0, 0)
  claim every entry: Entry {
    kept.has(entry) == (entry == :duty(taken) or (shown.has(entry) and entry != :duty(given)))
  }
}

// If the delays are kept after a swap, each of its two rows is the one that was checked with them.
proof fn keeping_is_as_checked(
  trial: Trial,
  left: [Delay],
  swapped: Member,
  given: Member,
  taken: Duty,
  after: Roster,
  kept: Roster,
  checked: Schedule,
) {
  spec id = given.person_id

  require every delay in trial.delays.all { not delay.has(swapped) and not delay.has(given) }
  require are_left(left, trial.delays.all, swapped)
  require is_roster_moved(kept, after, left)
  require has_traded(row_of(after, id), row_of(trial.saved, id), given.duty, taken)
  require has_traded(checked.entries, row_of(trial.shown, id), given.duty, taken)

  claim kept.person(id)?.schedule == checked

  row_is_shifted(trial.shown, trial.saved, trial.delays.all, id)
  row_is_shifted(kept, after, left, id)
  first = trial.saved.person(id)?.schedule else return
  later = trial.shown.person(id)?.schedule else return
  traded = after.person(id)?.schedule else return
  last = kept.person(id)?.schedule else return

  // No other duty of theirs reports with the one that they take, so no delay can pass to it.
  every_pair_is_in_order(traded.entries)
  prove traded.entries.has(:duty(taken))
  prove every entry in first.entries {
    entry is not :duty(other) or other.report != taken.report or other == given.duty
  } by {
    prove entry == :duty(given.duty) or traded.entries.has(entry)
  }

  prove every delay in trial.delays.all { not delay.has(Member { person_id: id, duty: taken }) }
  prove every member: Member { shift(left, member) == shift(trial.delays.all, member) } by {
    shifts_add_up(trial.delays, left, swapped, member)
  }

  trading_commutes(
    first.entries, traded.entries, last.entries, later.entries, id, given.duty, taken, left,
    trial.delays.all,
  )
  same_entries_same_order(last, checked)
}

// The duty that's taken was checked against the delayed one, and so leaves it room.
proof fn swap_leaves_room(
  trial: Trial,
  delay: Delay,
  member: Member,
  given: Member,
  taken: Duty,
  after: Roster,
  checked: Schedule,
) {
  spec id = given.person_id

  require trial.delays.all.has(delay) and delay.members.has(member) and member.person_id == id
  require not delay.has(given)
  require has_traded(row_of(after, id), row_of(trial.saved, id), given.duty, taken)
  require has_traded(checked.entries, row_of(trial.shown, id), given.duty, taken)

  claim can_run_late(after, member, delay.minutes)

  row_is_shifted(trial.shown, trial.saved, trial.delays.all, id)
  first = trial.saved.person(id)?.schedule else return
  later = trial.shown.person(id)?.schedule else return
  at = first.entries.find(Entry.duty(member.duty)) else return
  prove delay.has(member) and shift(trial.delays.all, member).0 == delay.minutes
  prove is_shifted(later.entries[at], :duty(member.duty), id, trial.delays.all)
  prove checked.entries.has(later.entries[at]) and checked.entries.has(:duty(taken))
  has_no_clash(checked)
  prove later.entries[at] == :duty(taken) or go_together(later.entries[at], :duty(taken))
  prove taken.report <= member.duty.report or member.duty.release + delay.minutes <= taken.report
}
