// Trading a duty for the one that a colleague has on the same day.
import unicode
import ./cover { could_trade, has_traded, is_workable, keeps_doubts, with_trade }
import ./crew { Member, is_aboard, member_from }
import ./limits { Limit }
import ./margin { DelayKind }
import ./offers {
  Offer, Refusal, colleagues_for, could_take_on, is_colleague, is_first_blank, may_be_above,
  offer_to, row_of, with_sure_cover,
}
import ./outlook { outlook }
import ./roster { Person, Roster }
import ./schedule { Duty, Entry, Schedule }
import ./trials {
  Delays, HandOver, are_left, can_run_late, is_roster_moved, trade_is_kept, trade_leaves_room,
}

// The colleague who has `theirs` is offered the other duty in its place.
pub data Swap { theirs: Member, offer: Offer }

// Going by this roster, whoever has `given` would be offered `taken` if it was gone.
spec fn could_trade_on(roster: Roster, given: Member, taken: Duty, limits: [Limit]) -> Bool {
  roster.person(given.person_id) is some(person)
    and could_trade(person.schedule, given.duty, taken, limits)
}

spec fn is_only_duty(entries: [Entry], duty: Duty, day: Int) -> Bool {
  entries.has(:duty(duty))
    and every entry in entries { (entry.day() == day) == (entry == :duty(duty)) }
}

// `shown` is the saved roster with the delays.
spec fn can_swap(
  delays: Delays,
  saved: Roster,
  shown: Roster,
  given: Member,
  theirs: Member,
) -> Bool {
  (id, limits) = (theirs.person_id, saved.limits)
  saved.person(given.person_id) is some(owner)
    and saved.person(id) is some(colleague)
    and id != given.person_id
    and unicode.name_key(colleague.role) == unicode.name_key(owner.role)
    and is_only_duty(colleague.schedule.entries, theirs.duty, given.duty.day())
    and (every delay in delays.all { not delay.has(given) and not delay.has(theirs) })
    and (every member: Member { not is_aboard(member, colleague, given) })
    and not (could_take_on(saved, id, given.duty, limits)
      and could_take_on(shown, id, given.duty, limits))
    and could_trade_on(saved, theirs, given.duty, limits)
    and could_trade_on(shown, theirs, given.duty, limits)
    and could_trade_on(saved, given, theirs.duty, limits)
    and could_trade_on(shown, given, theirs.duty, limits)
}

// This is their row on the roster with one duty for the other, and is within limits from it on.
spec fn is_safe_trade(
  row: Schedule,
  roster: Roster,
  given: Member,
  taken: Duty,
  limits: [Limit],
) -> Bool {
  before = row_of(roster, given.person_id)
  has_traded(row.entries, before, given.duty, taken)
    and keeps_doubts(row.entries, before)
    and is_workable(row.timeline(), taken.report, limits)
}

// Someone's row after a swap, as it would be saved and with the delays that are being tried.
data Traded { saved: Schedule, shown: Schedule }

spec fn Traded.is_safe(self, saved: Roster, shown: Roster, given: Member, taken: Duty) -> Bool {
  is_safe_trade(@saved, saved, given, taken, saved.limits)
    and is_safe_trade(@shown, shown, given, taken, saved.limits)
}

fn traded(saved: Roster, shown: Roster, given: Member, taken: Duty) -> Traded? {
  proved require given.duty.day() == taken.day()
  claim (result is not none)
    == (could_trade_on(saved, given, taken, saved.limits)
      and could_trade_on(shown, given, taken, saved.limits))
  claim if result is some(rows) { rows.is_safe(saved, shown, given, taken) }

  (bare, late) = (try saved.person(given.person_id), try shown.person(given.person_id))
  with_delays = try with_trade(late.schedule, given.duty, taken, saved.limits)
  if bare.schedule == late.schedule { return Traded { saved: with_delays, shown: with_delays } }
  Traded {
    saved: try with_trade(bare.schedule, given.duty, taken, saved.limits),
    shown: with_delays,
  }
}

fn only_duty(person: Person, day: Int) -> Member? {
  claim every member: Member {
    (result == member)
      == (member.person_id == person.id and is_only_duty(person.schedule.entries, member.duty, day))
  }

  entries = person.schedule.on(day)
  prove entries.size < 2 or entries[0] != entries[1]
  [:duty(duty)] = entries else return none
  Member { person_id: person.id, duty }
}

fn is_offered(colleague: Person, shown: Roster, duty: Duty, saved: Roster) -> Bool {
  _ = with_sure_cover(colleague, shown, duty, saved.limits) catch _ { return false }
  true
}

data Trade { owner: Traded, colleague: Traded }

// This decides both whether a swap is listed and whether it goes through.
fn trade(delays: Delays, saved: Roster, shown: Roster, given: Member, theirs: Member) -> Trade? {
  claim (result is not none) == can_swap(delays, saved, shown, given, theirs)
  claim if result is some(found) {
    found.owner.is_safe(saved, shown, given, theirs.duty)
      and found.colleague.is_safe(saved, shown, theirs, given.duty)
  }

  (owner, colleague) = (try saved.person(given.person_id), try saved.person(theirs.person_id))
  if not is_colleague(colleague, owner)
      or only_duty(colleague, given.duty.day()) != theirs
      or delays.has_any([given, theirs])
      or member_from(colleague, given) is not none {
    return none
  }

  // The owner is given a duty too, so they have to pass the same test as the colleague.
  found = Trade {
    owner: try traded(saved, shown, given, theirs.duty),
    colleague: try traded(saved, shown, theirs, given.duty),
  }

  if is_offered(colleague, shown, given.duty, saved) { none } else { found }
}

// The slack beside their name is what the duty's cell would then show.
spec fn Swap.reads_true(self, shown: Roster, duty: Duty, kind: DelayKind, limits: [Limit]) -> Bool {
  row = @offer.person.schedule
  @offer.person.id == @theirs.person_id
    and has_traded(row.entries, row_of(shown, @theirs.person_id), @theirs.duty, duty)
    and outlook(row.timeline(), duty, kind, limits) is :within(slack, _)
    and slack == @offer.slack
    and is_first_blank(@offer.unplanned, row.entries, duty)
}

fn swap_with(
  person: Person,
  delays: Delays,
  saved: Roster,
  shown: Roster,
  given: Member,
  kind: DelayKind,
) -> Swap? {
  claim if result is some(swap) { trade(delays, saved, shown, given, swap.theirs) is not none }
  claim if result is some(swap) { swap.reads_true(shown, given.duty, kind, saved.limits) }
  claim every theirs: Member {
    if saved.person(theirs.person_id) == person
        and trade(delays, saved, shown, given, theirs) is not none {
      result?.theirs == theirs
    }
  }

  theirs = try only_duty(person, given.duty.day())
  found = try trade(delays, saved, shown, given, theirs)
  taker = Person { ..person, schedule: found.colleague.shown }
  Swap { theirs, offer: offer_to(taker, given.duty, kind, saved.limits) }
}

// These are just the swaps that `trade` allows.
fn swaps_for(
  delays: Delays,
  saved: Roster,
  shown: Roster,
  given: Member,
  kind: DelayKind,
) -> List<Swap> {
  claim every swap in result { trade(delays, saved, shown, given, swap.theirs) is not none }
  claim every theirs: Member {
    if trade(delays, saved, shown, given, theirs) is not none {
      any swap in result { swap.theirs == theirs }
    }
  }

  claim every swap in result { swap.reads_true(shown, given.duty, kind, saved.limits) }
  claim every at in 1..result.size { may_be_above(result[at - 1].offer, result[at].offer) }

  var swaps =
    saved.people.filter_map(person => swap_with(person, delays, saved, shown, given, kind))
  swaps.sort_by(swap => swap.offer.rank())
  swaps
}

// All that's listed under a duty.
pub data Options { offers: List<Offer>, swaps: List<Swap>, refusals: List<Refusal> }

// `shown` is the saved roster with the delays, and `given` is the duty as it is there.
pub fn options_for(
  delays: Delays,
  saved: Roster,
  shown: Roster,
  given: Member,
  kind: DelayKind,
) -> Options {
  spec outright =
    colleagues_for(shown, delays.saved_with(saved, given), given.person(shown), given.duty, kind)
  claim result.offers == outright.offers
  claim result.swaps == swaps_for(delays, saved, shown, given, kind)

  // Whoever isn't offered the duty is still ruled out, unless they're a swap.
  claim every refusal: Refusal {
    result.refusals.has(refusal)
      == (outright.refusals.has(refusal)
        and every swap in result.swaps { swap.offer.person.id != refusal.person.id })
  }

  bare = delays.saved_with(saved, given)
  found = colleagues_for(shown, bare, given.person(shown), given.duty, kind)
  swaps = swaps_for(delays, saved, shown, given, kind)
  refusals = found.refusals.filter(refusal => {
    not swaps.any(swap => swap.theirs.person_id == refusal.person.id)
  })

  Options { offers: found.offers, swaps, refusals }
}

// Whoever has this id is within their limits from this duty on.
spec fn is_workable_on(roster: Roster, id: Int, duty: Duty, limits: [Limit]) -> Bool {
  if roster.person(id) is some(person) and person.schedule.timeline() returns line {
    is_workable(line, duty.report, limits)
  }
}

// Both duties are checked afresh, so this is none if the swap has gone stale.
pub fn swapped(delays: Delays, saved: Roster, given: Member, theirs: Member) -> HandOver? {
  require delays.all.all(delay => delay.members.all(member => member.is_on(saved)))

  claim (result is not none) == can_swap(delays, saved, delays.applied_to(saved), given, theirs)

  // Each has the other's duty, just as it was, in place of their own. They're within their limits
  // from that duty on, and no unknown hour of theirs has become rest.
  claim if result is some(after) {
    after.saved.person(given.person_id) is some(owner)
      and after.saved.person(theirs.person_id) is some(colleague)
      and is_safe_trade(owner.schedule, saved, given, theirs.duty, saved.limits)
      and is_safe_trade(colleague.schedule, saved, theirs, given.duty, saved.limits)
  }

  // Nothing else on the roster has changed, so no delay is saved.
  claim if result is some(after) {
    after.saved.limits == saved.limits
      and after.saved.people.size == saved.people.size
      and every at, person in saved.people {
        is_swapping = person.id == given.person_id or person.id == theirs.person_id
        schedule = if is_swapping { after.saved.people[at].schedule } else { person.schedule }
        after.saved.people[at] == Person { ..person, schedule }
      }
  }

  // Both are within their limits if the delays are kept, too.
  claim if result is some(after) {
    every kept: Roster {
      if is_roster_moved(kept, after.saved, after.delays.all) {
        is_workable_on(kept, given.person_id, theirs.duty, saved.limits)
          and is_workable_on(kept, theirs.person_id, given.duty, saved.limits)
      }
    }
  }

  // Every delay is left with its people, minutes and kind, and none lapses.
  claim if result is some(after) { are_left(after.delays.all, delays.all, given) }
  claim if result is some(after) {
    every delay in after.delays.all {
      if (every member in delay.members { can_run_late(saved, member, delay.minutes) })
          and delay.lapse(after.saved) returns lapse {
        lapse is none
      }
    }
  }

  shown = delays.applied_to(saved)
  found = try trade(delays, saved, shown, given, theirs)
  var after = saved
  after.set_schedule(given.person_id, found.owner.saved)
  after.set_schedule(theirs.person_id, found.colleague.saved)
  left = delays.left_by(given, after)
  prove every kept: Roster {
    if is_roster_moved(kept, after, left.all) {
      is_workable_on(kept, given.person_id, theirs.duty, saved.limits)
        and is_workable_on(kept, theirs.person_id, given.duty, saved.limits)
    }
  } by {
    trade_is_kept(
      delays, left.all, given, given, theirs.duty, saved, shown, after, kept, found.owner.shown,
    )
    trade_is_kept(
      delays, left.all, given, theirs, given.duty, saved, shown, after, kept, found.colleague.shown,
    )
  }

  prove every delay in delays.all {
    every member in delay.members {
      if can_run_late(saved, member, delay.minutes) { can_run_late(after, member, delay.minutes) }
    }
  } by {
    if member.person_id == given.person_id {
      trade_leaves_room(
        delays, delay, member, given, theirs.duty, saved, shown, after, found.owner.shown,
      )
    } else if member.person_id == theirs.person_id {
      trade_leaves_room(
        delays, delay, member, theirs, given.duty, saved, shown, after, found.colleague.shown,
      )
    } else {
      prove after.person(member.person_id) == saved.person(member.person_id)
    }
  }

  HandOver { saved: after, delays: left }
}
