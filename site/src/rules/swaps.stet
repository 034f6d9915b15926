// Swapping a duty for the one that a colleague has on the same day. moves.stet has what this shares
// with a hand-over.
import unicode
import ./cover { could_trade, has_traded, is_workable, keeps_doubts, with_trade }
import ./crew { Member, is_aboard, member_from }
import ./limits { Limit }
import ./moves {
  Moved, NewRow, could_take_on, is_colleague, is_workable_on, row_after_taking, row_of,
}
import ./roster { Person, Roster }
import ./schedule {
  Duty, Entry, Schedule, every_pair_is_in_order, go_together, has_no_clash, same_entries_same_order,
}
import ./trials {
  Delay, Trial, are_left, are_shifted, can_run_late, is_roster_moved, is_shifted, row_is_shifted,
  shift, shifts_add_up,
}

part proofs/swaps

// Going by this roster, whoever has `given` would be offered `taken` if it was gone.
spec fn could_trade_on(roster: Roster, given: Member, taken: Duty, limits: [Limit]) -> Bool {
  roster.person(given.person_id) is some(person)
    and could_trade(person.schedule, given.duty, taken, limits)
}

spec fn is_only_duty(entries: [Entry], duty: Duty, day: Int) -> Bool {
  entries.has(:duty(duty))
    and every entry in entries { (entry.day() == day) == (entry == :duty(duty)) }
}

pub spec fn can_swap(trial: Trial, given: Member, theirs: Member) -> Bool {
  (id, limits) = (theirs.person_id, trial.saved.limits)
  trial.saved.person(given.person_id) is some(owner)
    and trial.saved.person(id) is some(colleague)
    and id != given.person_id
    and unicode.name_key(colleague.role) == unicode.name_key(owner.role)
    and is_only_duty(colleague.schedule.entries, theirs.duty, given.duty.day())
    and (every delay in trial.delays.all { not delay.has(given) and not delay.has(theirs) })
    and (every member: Member { not is_aboard(member, colleague, given) })
    and not (could_take_on(trial.saved, id, given.duty, limits)
      and could_take_on(trial.shown, id, given.duty, limits))
    and could_trade_on(trial.saved, theirs, given.duty, limits)
    and could_trade_on(trial.shown, theirs, given.duty, limits)
    and could_trade_on(trial.saved, given, theirs.duty, limits)
    and could_trade_on(trial.shown, given, theirs.duty, limits)
}

// This is their row on the roster with one duty for the other, and is within limits from it on.
spec fn is_safe_trade(
  row: Schedule,
  roster: Roster,
  given: Member,
  taken: Duty,
  limits: [Limit],
) -> Bool {
  before = row_of(roster, given.person_id)
  has_traded(row.entries, before, given.duty, taken)
    and keeps_doubts(row.entries, before)
    and is_workable(row.timeline(), taken.report, limits)
}

pub spec fn is_safe_row(row: NewRow, trial: Trial, given: Member, taken: Duty) -> Bool {
  is_safe_trade(row.saved, trial.saved, given, taken, trial.saved.limits)
    and is_safe_trade(row.shown, trial.shown, given, taken, trial.saved.limits)
}

// The row of whoever has `given`, with `taken` in its place.
fn row_after_swapping(trial: Trial, given: Member, taken: Duty) -> NewRow? {
  proved require given.duty.day() == taken.day()
  claim (result is not none)
    == (could_trade_on(trial.saved, given, taken, trial.saved.limits)
      and could_trade_on(trial.shown, given, taken, trial.saved.limits))
  claim if result is some(row) { is_safe_row(row, trial, given, taken) }

  (id, limits) = (given.person_id, trial.saved.limits)
  (saved, shown) = (try trial.saved.person(id), try trial.shown.person(id))
  with_delays = try with_trade(shown.schedule, given.duty, taken, limits)
  if saved.schedule == shown.schedule { return NewRow { saved: with_delays, shown: with_delays } }
  NewRow { saved: try with_trade(saved.schedule, given.duty, taken, limits), shown: with_delays }
}

pub fn only_duty(person: Person, day: Int) -> Member? {
  claim every member: Member {
    (result == member)
      == (member.person_id == person.id and is_only_duty(person.schedule.entries, member.duty, day))
  }

  entries = person.schedule.on(day)
  prove entries.size < 2 or entries[0] != entries[1]
  [:duty(duty)] = entries else return none
  Member { person_id: person.id, duty }
}

fn is_offered(trial: Trial, id: Int, duty: Duty) -> Bool {
  shown = trial.shown.person(id) else return false
  _ = row_after_taking(shown, trial.saved, duty, trial.saved.limits) catch _ { return false }
  true
}

// The rows that a swap would give its two people.
pub data SwapPlan { owner: NewRow, colleague: NewRow }

// This decides both whether a swap is listed and whether it goes through.
pub fn plan_swap(trial: Trial, given: Member, theirs: Member) -> SwapPlan? {
  claim (result is not none) == can_swap(trial, given, theirs)
  claim if result is some(plan) {
    is_safe_row(plan.owner, trial, given, theirs.duty)
      and is_safe_row(plan.colleague, trial, theirs, given.duty)
  }

  owner = try trial.saved.person(given.person_id)
  colleague = try trial.saved.person(theirs.person_id)
  if not is_colleague(colleague, owner)
      or only_duty(colleague, given.duty.day()) != theirs
      or trial.delays.has_any([given, theirs])
      or member_from(colleague, given) is not none {
    return none
  }

  // The owner is given a duty too, so they have to pass the same test as the colleague.
  plan = SwapPlan {
    owner: try row_after_swapping(trial, given, theirs.duty),
    colleague: try row_after_swapping(trial, theirs, given.duty),
  }

  if is_offered(trial, colleague.id, given.duty) { none } else { plan }
}

// Both duties are checked afresh, so this is none if the swap has gone stale.
pub fn swapped(trial: Trial, given: Member, theirs: Member) -> Moved? {
  spec limits = trial.saved.limits

  claim (result is not none) == can_swap(trial, given, theirs)

  // Each has the other's duty, just as it was, in place of their own. They're within their limits
  // from that duty on, and no unknown hour of theirs has become rest.
  claim if result is some(after) {
    after.saved.person(given.person_id) is some(owner)
      and after.saved.person(theirs.person_id) is some(colleague)
      and is_safe_trade(owner.schedule, trial.saved, given, theirs.duty, limits)
      and is_safe_trade(colleague.schedule, trial.saved, theirs, given.duty, limits)
  }

  // Nothing else on the roster has changed, so no delay is saved.
  claim if result is some(after) {
    after.saved.limits == limits
      and after.saved.people.size == trial.saved.people.size
      and every at, person in trial.saved.people {
        is_swapping = person.id == given.person_id or person.id == theirs.person_id
        schedule = if is_swapping { after.saved.people[at].schedule } else { person.schedule }
        after.saved.people[at] == Person { ..person, schedule }
      }
  }

  // Both are within their limits if the delays are kept, too.
  claim if result is some(after) {
    every kept: Roster {
      if is_roster_moved(kept, after.saved, after.delays.all) {
        is_workable_on(kept, given.person_id, theirs.duty, limits)
          and is_workable_on(kept, theirs.person_id, given.duty, limits)
      }
    }
  }

  // Every delay is left with its people, minutes and kind, and none lapses.
  claim if result is some(after) { are_left(after.delays.all, trial.delays.all, given) }
  claim if result is some(after) {
    every delay in after.delays.all {
      if delay.lapse(after.saved) returns lapse { lapse is none }
    }
  }

  plan = try plan_swap(trial, given, theirs)
  var after = trial.saved
  after.set_schedule(given.person_id, plan.owner.saved)
  after.set_schedule(theirs.person_id, plan.colleague.saved)
  left = trial.delays.left_by(given, after)
  prove every kept: Roster {
    if is_roster_moved(kept, after, left.all) {
      is_workable_on(kept, given.person_id, theirs.duty, limits)
        and is_workable_on(kept, theirs.person_id, given.duty, limits)
    }
  } by {
    keeping_is_as_checked(trial, left.all, given, given, theirs.duty, after, kept, plan.owner.shown)
    keeping_is_as_checked(
      trial, left.all, given, theirs, given.duty, after, kept, plan.colleague.shown,
    )
  }

  prove every delay in trial.delays.all {
    every member in delay.members { can_run_late(after, member, delay.minutes) }
  } by {
    if member.person_id == given.person_id {
      swap_leaves_room(trial, delay, member, given, theirs.duty, after, plan.owner.shown)
    } else if member.person_id == theirs.person_id {
      swap_leaves_room(trial, delay, member, theirs, given.duty, after, plan.colleague.shown)
    } else {
      prove after.person(member.person_id) == trial.saved.person(member.person_id)
    }
  }

  Moved { saved: after, delays: left }
}
