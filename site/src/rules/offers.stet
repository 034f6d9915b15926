// What's listed under a duty: who could take it, who could swap it, and why the others couldn't.
import ./cover { Obstacle, has_taken, has_traded, is_workable }
import ./crew { Member }
import ./limits { Limit }
import ./margin { DelayKind }
import ./moves { could_take_on, is_colleague, is_eligible, row_after_taking, row_of }
import ./outlook { Slack, outlook }
import ./roster { Person }
import ./schedule { Duty, Entry, Schedule, has_day }
import ./swaps { only_duty, plan_swap }
import ./trials { Trial }

// `person` already has the duty in their schedule, and `slack` is what it would have there.
// `unplanned` is the first blank day of theirs in the week after it.
pub data Offer { person: Person, slack: Slack, unplanned: Int? }

// The colleague who has `theirs` is offered the other duty in its place.
pub data SwapOffer { theirs: Member, offer: Offer }

pub data Refusal { person: Person, obstacle: Obstacle }

pub data Options {
  offers: List<Offer> = [],
  swaps: List<SwapOffer> = [],
  refusals: List<Refusal> = [],
}

// `given` is the duty as it's shown, with any delay.
pub fn options_for(trial: Trial, given: Member, kind: DelayKind) -> Options {
  spec outright = without_swaps(trial, given, kind)
  claim result.offers == outright.offers
  claim result.swaps == swaps_for(trial, given, kind)

  // Whoever isn't offered the duty is still ruled out, unless they're a swap.
  claim every refusal: Refusal {
    result.refusals.has(refusal)
      == (outright.refusals.has(refusal)
        and every swap in result.swaps { swap.offer.person.id != refusal.person.id })
  }

  found = without_swaps(trial, given, kind)
  swaps = swaps_for(trial, given, kind)
  refusals = found.refusals.filter(refusal => {
    not swaps.any(swap => swap.theirs.person_id == refusal.person.id)
  })

  Options { offers: found.offers, swaps, refusals }
}

spec fn is_sound(offer: Offer, duty: Duty, limits: [Limit]) -> Bool {
  offer.person.schedule.entries.has(:duty(duty))
    and is_workable(offer.person.schedule.timeline(), duty.report, limits)
}

spec fn is_offer_to(offer: Offer, person: Person, duty: Duty) -> Bool {
  offer.person == Person { ..person, schedule: offer.person.schedule }
    and has_taken(offer.person.schedule.entries, person.schedule.entries, duty)
}

// This is the first blank among the seven days after the duty's, or none if none of them is.
spec fn is_first_blank(found: Int?, entries: [Entry], duty: Duty) -> Bool {
  day = found else return every after in 1..=7 { has_day(entries, duty.day() + after) }
  duty.day() < day <= duty.day() + 7
    and not has_day(entries, day)
    and every earlier in duty.day() + 1..day { has_day(entries, earlier) }
}

fn first_unplanned(schedule: Schedule, duty: Duty) -> Int? {
  claim is_first_blank(result, schedule.entries, duty)

  for day in duty.day() + 1..=duty.day() + 7 {
    if not schedule.entries.any(entry => entry.day() == day) { return day }
  }

  none
}

// `person` already has the duty, and is within their limits with it.
fn offer_to(person: Person, duty: Duty, kind: DelayKind, limits: [Limit]) -> Offer {
  :within(slack, _) = outlook(person.schedule.timeline(), duty, kind, limits)
    else panic("a duty that can be covered is within limits")
  Offer { person, slack, unplanned: first_unplanned(person.schedule, duty) }
}

// Those whose week is planned come first, and in each group whoever would have the most slack.
spec fn may_be_above(above: Offer, below: Offer) -> Bool {
  if (above.unplanned is none) == (below.unplanned is none) {
    above.slack.minutes >= below.slack.minutes
  } else {
    above.unplanned is none
  }
}

// Offers are listed from the least of these.
fn Offer.rank(self) -> (Bool, Int) { (@unplanned is not none, -@slack.minutes) }

// Each colleague is either offered the duty outright or ruled out.
fn without_swaps(trial: Trial, given: Member, kind: DelayKind) -> Options {
  claim every offer in result.offers { is_sound(offer, given.duty, trial.saved.limits) }

  // The slack beside their name is what the duty's cell would then show.
  claim every offer in result.offers {
    outlook(offer.person.schedule.timeline(), given.duty, kind, trial.saved.limits)
        is :within(slack, _)
      and slack == offer.slack
  }

  claim every offer in result.offers {
    is_first_blank(offer.unplanned, offer.person.schedule.entries, given.duty)
  }

  claim every at in 1..result.offers.size { may_be_above(result.offers[at - 1], result.offers[at]) }

  // Everyone who's eligible both with the delays and without them is offered it, and nobody else
  // is.
  claim every person in trial.shown.people {
    if is_eligible(person, given.person(trial.shown), given.duty, trial.saved.limits)
        and could_take_on(trial.base_for(given), person.id, given.duty, trial.saved.limits) {
      any offer in result.offers { is_offer_to(offer, person, given.duty) }
    }
  }

  claim every offer in result.offers {
    any person in trial.shown.people {
      is_eligible(person, given.person(trial.shown), given.duty, trial.saved.limits)
        and could_take_on(trial.base_for(given), person.id, given.duty, trial.saved.limits)
        and is_offer_to(offer, person, given.duty)
    }
  }

  (owner, base) = (given.person(trial.shown), trial.base_for(given))
  (duty, limits) = (given.duty, trial.saved.limits)
  var found = Options {}
  for row, person in trial.shown.people {
    invariant every earlier in trial.shown.people[..row] {
      if is_eligible(earlier, owner, duty, limits)
          and could_take_on(base, earlier.id, duty, limits) {
        any offer in found.offers { is_offer_to(offer, earlier, duty) }
      }
    }

    if not is_colleague(person, owner) { continue }
    new_row = row_after_taking(person, base, duty, limits) catch obstacle {
      found.refusals.push(Refusal { person, obstacle })
      continue
    }

    found.offers.push(offer_to(Person { ..person, schedule: new_row.shown }, duty, kind, limits))
  }

  found.offers.sort_by(offer => offer.rank())
  found
}

// The slack beside their name is what the duty's cell would then show.
spec fn SwapOffer.reads_true(self, trial: Trial, duty: Duty, kind: DelayKind) -> Bool {
  row = @offer.person.schedule
  @offer.person.id == @theirs.person_id
    and has_traded(row.entries, row_of(trial.shown, @theirs.person_id), @theirs.duty, duty)
    and outlook(row.timeline(), duty, kind, trial.saved.limits) is :within(slack, _)
    and slack == @offer.slack
    and is_first_blank(@offer.unplanned, row.entries, duty)
}

fn swap_with(person: Person, trial: Trial, given: Member, kind: DelayKind) -> SwapOffer? {
  claim if result is some(swap) { plan_swap(trial, given, swap.theirs) is not none }
  claim if result is some(swap) { swap.reads_true(trial, given.duty, kind) }
  claim every theirs: Member {
    if trial.saved.person(theirs.person_id) == person
        and plan_swap(trial, given, theirs) is not none {
      result?.theirs == theirs
    }
  }

  theirs = try only_duty(person, given.duty.day())
  plan = try plan_swap(trial, given, theirs)
  taker = Person { ..person, schedule: plan.colleague.shown }
  SwapOffer { theirs, offer: offer_to(taker, given.duty, kind, trial.saved.limits) }
}

// These are just the swaps that `plan_swap` allows.
fn swaps_for(trial: Trial, given: Member, kind: DelayKind) -> List<SwapOffer> {
  claim every swap in result { plan_swap(trial, given, swap.theirs) is not none }
  claim every theirs: Member {
    if plan_swap(trial, given, theirs) is not none {
      any swap in result { swap.theirs == theirs }
    }
  }

  claim every swap in result { swap.reads_true(trial, given.duty, kind) }
  claim every at in 1..result.size { may_be_above(result[at - 1].offer, result[at].offer) }

  var swaps = trial.saved.people.filter_map(person => swap_with(person, trial, given, kind))
  swaps.sort_by(swap => swap.offer.rank())
  swaps
}
