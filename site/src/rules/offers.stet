// Which colleagues could take a duty, and handing it over to one.
import unicode
import ./cover {
  Obstacle, could_take, has_given, has_taken, is_workable, keeps_doubts, with_cover, without,
}
import ./limits { Limit }
import ./margin { DelayKind }
import ./outlook { Slack, outlook }
import ./roster { Person, Roster }
import ./schedule { Duty, Entry, Schedule, has_day }

// `person` already has the duty in their schedule, and `slack` is what it would have there.
// `unplanned` is the first blank day of theirs in the week after it.
pub data Offer { person: Person, slack: Slack, unplanned: Int? }
pub data Refusal { person: Person, obstacle: Obstacle }
pub data Colleagues { offers: List<Offer> = [], refusals: List<Refusal> = [] }

pub fn is_colleague(person: Person, owner: Person) -> Bool {
  person.id != owner.id and unicode.name_key(person.role) == unicode.name_key(owner.role)
}

spec fn is_sound(offer: Offer, roster: Roster, duty: Duty) -> Bool {
  offer.person.schedule.entries.has(:duty(duty))
    and is_workable(offer.person.schedule.timeline(), duty.report, roster.limits)
}

// Someone else in the same role, however it's capitalized or spaced, who could take the duty.
spec fn is_eligible(person: Person, owner: Person, duty: Duty, limits: [Limit]) -> Bool {
  person.id != owner.id
    and unicode.name_key(person.role) == unicode.name_key(owner.role)
    and could_take(person.schedule, duty, limits)
}

// Whoever has this id could take the duty, going by their row on this roster.
pub spec fn could_take_on(roster: Roster, id: Int, duty: Duty, limits: [Limit]) -> Bool {
  roster.person(id) is some(person) and could_take(person.schedule, duty, limits)
}

// Covers the duty, so long as their row on the other roster could too.
pub fn with_sure_cover(person: Person, other: Roster, duty: Duty, limits: [Limit]) -> Schedule
    fails Obstacle {
  claim succeeds
    == (could_take(person.schedule, duty, limits) and could_take_on(other, person.id, duty, limits))
  claim if succeeds {
    is_workable(result.timeline(), duty.report, limits)
      and has_taken(result.entries, person.schedule.entries, duty)
      and keeps_doubts(result.entries, person.schedule.entries)
  }

  twin = other.person(person.id) else panic("both rosters have the same people")
  covered = with_cover(person.schedule, duty, limits)
  if twin.schedule != person.schedule { _ = with_cover(twin.schedule, duty, limits) }
  covered
}

spec fn is_offer_to(offer: Offer, person: Person, duty: Duty) -> Bool {
  offer.person == Person { ..person, schedule: offer.person.schedule }
    and has_taken(offer.person.schedule.entries, person.schedule.entries, duty)
}

// This is the first blank among the seven days after the duty's, or none if none of them is.
pub spec fn is_first_blank(found: Int?, entries: [Entry], duty: Duty) -> Bool {
  day = found else return every after in 1..=7 { has_day(entries, duty.day() + after) }
  duty.day() < day <= duty.day() + 7
    and not has_day(entries, day)
    and every earlier in duty.day() + 1..day { has_day(entries, earlier) }
}

fn first_unplanned(schedule: Schedule, duty: Duty) -> Int? {
  claim is_first_blank(result, schedule.entries, duty)

  for day in duty.day() + 1..=duty.day() + 7 {
    if not schedule.entries.any(entry => entry.day() == day) { return day }
  }

  none
}

// `person` already has the duty, and is within their limits with it.
pub fn offer_to(person: Person, duty: Duty, kind: DelayKind, limits: [Limit]) -> Offer {
  :within(slack, _) = outlook(person.schedule.timeline(), duty, kind, limits)
    else panic("a duty that can be covered is within limits")
  Offer { person, slack, unplanned: first_unplanned(person.schedule, duty) }
}

// Those whose week is planned come first, and in each group whoever would have the most slack.
pub spec fn may_be_above(above: Offer, below: Offer) -> Bool {
  if (above.unplanned is none) == (below.unplanned is none) {
    above.slack.minutes >= below.slack.minutes
  } else {
    above.unplanned is none
  }
}

// Offers are listed from the least of these.
pub fn Offer.rank(self) -> (Bool, Int) { (@unplanned is not none, -@slack.minutes) }

// `roster` has all the delays that are being tried, and `bare` is what's left if they're discarded.
pub fn colleagues_for(
  roster: Roster,
  bare: Roster,
  owner: Person,
  duty: Duty,
  kind: DelayKind,
) -> Colleagues {
  claim every offer in result.offers { is_sound(offer, roster, duty) }

  // The slack beside their name is what the duty's cell would then show.
  claim every offer in result.offers {
    outlook(offer.person.schedule.timeline(), duty, kind, roster.limits) is :within(slack, _)
      and slack == offer.slack
  }

  claim every offer in result.offers {
    is_first_blank(offer.unplanned, offer.person.schedule.entries, duty)
  }

  claim every at in 1..result.offers.size { may_be_above(result.offers[at - 1], result.offers[at]) }

  // Everyone who's eligible both with the delays and without them is offered it, and nobody else
  // is.
  claim every person in roster.people {
    if is_eligible(person, owner, duty, roster.limits)
        and could_take_on(bare, person.id, duty, roster.limits) {
      any offer in result.offers { is_offer_to(offer, person, duty) }
    }
  }

  claim every offer in result.offers {
    any person in roster.people {
      is_eligible(person, owner, duty, roster.limits)
        and could_take_on(bare, person.id, duty, roster.limits)
        and is_offer_to(offer, person, duty)
    }
  }

  var found = Colleagues {}
  for row, person in roster.people {
    invariant every earlier in roster.people[..row] {
      if is_eligible(earlier, owner, duty, roster.limits)
          and could_take_on(bare, earlier.id, duty, roster.limits) {
        any offer in found.offers { is_offer_to(offer, earlier, duty) }
      }
    }

    if not is_colleague(person, owner) { continue }
    schedule = with_sure_cover(person, bare, duty, roster.limits) catch obstacle {
      found.refusals.push(Refusal { person, obstacle })
      continue
    }

    found.offers.push(offer_to(Person { ..person, schedule }, duty, kind, roster.limits))
  }

  found.offers.sort_by(offer => offer.rank())
  found
}

// The entries of whoever has this id.
pub spec fn row_of(roster: Roster, id: Int) -> [Entry] {
  roster.person(id)?.schedule.entries else []
}

// The colleague is checked afresh, so this is none if an offer has gone stale. `shown` is the
// roster with the delays that are being tried.
pub fn handed_over(roster: Roster, shown: Roster, duty: Duty, from: Int, to: Int) -> Roster? {
  claim if result is some(after) {
    every person in after.people {
      if person.id == to {
        is_workable(person.schedule.timeline(), duty.report, roster.limits)
      }
    }
  }

  // It goes through just when the owner has the duty and the taker is eligible on both.
  claim (result is not none)
    == (roster.person(from) is some(owner)
      and roster.person(to) is some(taker)
      and owner.schedule.entries.has(:duty(duty))
      and is_eligible(taker, owner, duty, roster.limits)
      and could_take_on(shown, to, duty, roster.limits))

  // The taker has gained the duty, the owner has lost it, and the rest of both rows is as it was.
  claim if result is some(after) {
    has_taken(row_of(after, to), row_of(roster, to), duty)
      and has_given(row_of(after, from), row_of(roster, from), duty)
  }

  // Nor has anything else on the roster changed.
  claim if result is some(after) {
    after.limits == roster.limits
      and after.people.size == roster.people.size
      and every at, person in roster.people {
        schedule = if person.id == from or person.id == to {
          after.people[at].schedule
        } else {
          person.schedule
        }

        after.people[at] == Person { ..person, schedule }
      }
  }

  // No unknown hour of anyone's has become rest.
  claim if result is some(after) {
    every id: Int { keeps_doubts(row_of(after, id), row_of(roster, id)) }
  }

  (owner, taker) = (try roster.person(from), try roster.person(to))
  if not is_colleague(taker, owner) or not owner.schedule.entries.has(Entry.duty(duty)) {
    return none
  }

  covered = with_sure_cover(taker, shown, duty, roster.limits) catch _ { return none }
  var changed = roster
  changed.set_schedule(to, covered)
  changed.set_schedule(from, without(owner.schedule, duty))
  changed
}
