// Trading a duty for the one that a colleague has on the same day.
import ./cover { with_trade }
import ./crew { Member, member_from }
import ./margin { DelayKind }
import ./offers { Offer, Refusal, colleagues_for, is_colleague, offer_to, with_sure_cover }
import ./roster { Person, Roster }
import ./schedule { Duty, Schedule }
import ./trials { Delays, HandOver }

// The colleague who has `theirs` is offered the other duty in its place.
pub data Swap { theirs: Member, offer: Offer }

// Someone's row after a swap, as it would be saved and with the delays that are being tried.
data Traded { saved: Schedule, shown: Schedule }

fn traded(saved: Roster, shown: Roster, given: Member, taken: Duty) -> Traded? {
  (bare, late) = (try saved.person(given.person_id), try shown.person(given.person_id))
  with_delays = try with_trade(late.schedule, given.duty, taken, saved.limits)
  if bare.schedule == late.schedule { return Traded { saved: with_delays, shown: with_delays } }
  Traded {
    saved: try with_trade(bare.schedule, given.duty, taken, saved.limits),
    shown: with_delays,
  }
}

fn only_duty(person: Person, day: Int) -> Member? {
  [:duty(duty)] = person.schedule.on(day) else return none
  Member { person_id: person.id, duty }
}

fn is_offered(colleague: Person, shown: Roster, duty: Duty, saved: Roster) -> Bool {
  _ = with_sure_cover(colleague, shown, duty, saved.limits) catch _ { return false }
  true
}

data Trade { owner: Traded, colleague: Traded }

// This decides both whether a swap is listed and whether it goes through.
fn trade(delays: Delays, saved: Roster, shown: Roster, given: Member, theirs: Member) -> Trade? {
  (owner, colleague) = (try saved.person(given.person_id), try saved.person(theirs.person_id))
  if not is_colleague(colleague, owner)
      or only_duty(colleague, given.duty.day()) != theirs
      or delays.has_any([given, theirs])
      or member_from(colleague, given) is not none {
    return none
  }

  // The owner is given a duty too, so they have to pass the same test as the colleague.
  found = Trade {
    owner: try traded(saved, shown, given, theirs.duty),
    colleague: try traded(saved, shown, theirs, given.duty),
  }

  if is_offered(colleague, shown, given.duty, saved) { none } else { found }
}

// `shown` is the saved roster with the delays.
fn swaps_for(
  delays: Delays,
  saved: Roster,
  shown: Roster,
  given: Member,
  kind: DelayKind,
) -> List<Swap> {
  var swaps = List<Swap>()
  for person in saved.people {
    theirs = only_duty(person, given.duty.day()) else continue
    found = trade(delays, saved, shown, given, theirs) else continue
    taker = Person { ..person, schedule: found.colleague.shown }
    swaps.push(Swap { theirs, offer: offer_to(taker, given.duty, kind, saved.limits) })
  }

  swaps.sort_by(swap => swap.offer.rank())
  swaps
}

// All that's listed under a duty.
pub data Options { offers: List<Offer>, swaps: List<Swap>, refusals: List<Refusal> }

// `shown` is the saved roster with the delays, and `given` is the duty as it is there.
pub fn options_for(
  delays: Delays,
  saved: Roster,
  shown: Roster,
  given: Member,
  kind: DelayKind,
) -> Options {
  bare = delays.saved_with(saved, given)
  found = colleagues_for(shown, bare, given.person(shown), given.duty, kind)
  swaps = swaps_for(delays, saved, shown, given, kind)
  refusals = found.refusals.filter(refusal => {
    not swaps.any(swap => swap.theirs.person_id == refusal.person.id)
  })

  Options { offers: found.offers, swaps, refusals }
}

// Both duties are checked afresh, so this is none if the swap has gone stale.
pub fn swapped(delays: Delays, saved: Roster, given: Member, theirs: Member) -> HandOver? {
  found = try trade(delays, saved, delays.applied_to(saved), given, theirs)
  var after = saved
  after.set_schedule(given.person_id, found.owner.saved)
  after.set_schedule(theirs.person_id, found.colleague.saved)
  HandOver { saved: after, delays: delays.left_by(given, after) }
}
