// What hand-overs and swaps have in common. Each is a move: it gives a duty to a colleague, and is
// saved at once, while the other delays are still being tried.
//
// Those delays may yet be kept or discarded, so whoever gets a duty is checked on two rosters:
// - `trial.shown` has every delay.
// - `base` is `trial.saved` with just the duty's own delay, which is saved along with the move. A
//   delayed duty can't be swapped, so a swap's base is `trial.saved` itself.
import unicode
import ./cover { Obstacle, could_take, has_taken, is_workable, keeps_doubts, with_cover }
import ./limits { Limit }
import ./roster { Person, Roster }
import ./schedule { Duty, Entry, Schedule }
import ./trials { Delays }

// The roster that a move saves, and the delays that are still being tried after it.
pub data Moved { saved: Roster, delays: Delays }

// The row of someone who gets a duty, as it would be saved and as it would be shown.
pub data NewRow { saved: Schedule, shown: Schedule }

pub fn is_colleague(person: Person, owner: Person) -> Bool {
  person.id != owner.id and unicode.name_key(person.role) == unicode.name_key(owner.role)
}

// Someone else in the same role, however it's capitalized or spaced, who could take the duty.
pub spec fn is_eligible(person: Person, owner: Person, duty: Duty, limits: [Limit]) -> Bool {
  person.id != owner.id
    and unicode.name_key(person.role) == unicode.name_key(owner.role)
    and could_take(person.schedule, duty, limits)
}

// Whoever has this id could take the duty, going by their row on this roster.
pub spec fn could_take_on(roster: Roster, id: Int, duty: Duty, limits: [Limit]) -> Bool {
  roster.person(id) is some(person) and could_take(person.schedule, duty, limits)
}

// The entries of whoever has this id.
pub spec fn row_of(roster: Roster, id: Int) -> [Entry] {
  roster.person(id)?.schedule.entries else []
}

// Whoever has this id is within their limits from this duty on.
pub spec fn is_workable_on(roster: Roster, id: Int, duty: Duty, limits: [Limit]) -> Bool {
  if roster.person(id) is some(person) and person.schedule.timeline() returns line {
    is_workable(line, duty.report, limits)
  }
}

// The row has gained the duty, is within limits from it on, and has turned no unknown hour to rest.
spec fn is_safe_cover(row: Schedule, before: [Entry], duty: Duty, limits: [Limit]) -> Bool {
  has_taken(row.entries, before, duty)
    and keeps_doubts(row.entries, before)
    and is_workable(row.timeline(), duty.report, limits)
}

// Adds the duty to someone's row, so long as they could take it both as they're shown and on the
// base.
pub fn row_after_taking(shown: Person, base: Roster, duty: Duty, limits: [Limit]) -> NewRow
    fails Obstacle {
  claim succeeds
    == (could_take(shown.schedule, duty, limits) and could_take_on(base, shown.id, duty, limits))
  claim if succeeds {
    is_safe_cover(result.shown, shown.schedule.entries, duty, limits)
      and is_safe_cover(result.saved, row_of(base, shown.id), duty, limits)
  }

  on_base = base.person(shown.id) else panic("both rosters have the same people")
  with_delays = with_cover(shown.schedule, duty, limits)
  if on_base.schedule == shown.schedule { return NewRow { saved: with_delays, shown: with_delays } }
  NewRow { saved: with_cover(on_base.schedule, duty, limits), shown: with_delays }
}
