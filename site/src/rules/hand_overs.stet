// Handing a duty over to a colleague. moves.stet has what this shares with a swap.
import ./cover { has_given, has_taken, is_workable, keeps_doubts, without }
import ./crew { Member }
import ./moves {
  Moved, could_take_on, is_colleague, is_eligible, is_workable_on, row_after_taking, row_of,
}
import ./roster { Person, Roster }
import ./schedule { Duty, Entry }
import ./trials {
  Delay, Delays, Trial, are_left, are_shifted, is_roster_moved, is_row_moved, is_shifted,
  row_is_shifted, shift, shifts_add_up,
}

part proofs/hand_overs

// `given` is the duty as it's shown, with any delay. The taker is checked afresh, so this is none
// if their offer has gone stale.
pub fn handed_over(trial: Trial, given: Member, to: Int) -> Moved? {
  spec start = trial.base_for(given)
  spec from = given.person_id
  spec limits = trial.saved.limits

  // It goes through just when the owner has the duty and the taker is eligible on both rosters.
  claim (result is not none)
    == (start.person(from) is some(owner)
      and start.person(to) is some(taker)
      and owner.schedule.entries.has(:duty(given.duty))
      and is_eligible(taker, owner, given.duty, limits)
      and could_take_on(trial.shown, to, given.duty, limits))

  // The taker has gained the duty, the owner has lost it, and the rest of both rows is as it was.
  claim if result is some(after) {
    has_taken(row_of(after.saved, to), row_of(start, to), given.duty)
      and has_given(row_of(after.saved, from), row_of(start, from), given.duty)
  }

  // Nor has anything else on the roster changed.
  claim if result is some(after) {
    after.saved.limits == limits
      and after.saved.people.size == start.people.size
      and every at, person in start.people {
        is_moving = person.id == from or person.id == to
        schedule = if is_moving { after.saved.people[at].schedule } else { person.schedule }
        after.saved.people[at] == Person { ..person, schedule }
      }
  }

  // So everyone else is saved with the duty's own delay, and no other.
  claim if result is some(after) {
    after.saved.people.size == trial.saved.people.size and every row, person in trial.saved.people {
      own = trial.delays.all.filter(delay => delay.has(given))
      if person.id != to and person.id != from {
        is_row_moved(after.saved.people[row], person, own)
      }
    }
  }

  // No unknown hour of anyone's has become rest.
  claim if result is some(after) {
    every id: Int { keeps_doubts(row_of(after.saved, id), row_of(start, id)) }
  }

  // The taker is within their limits from that duty on if the other delays are discarded.
  claim if result is some(after) {
    every person in after.saved.people {
      if person.id == to {
        is_workable(person.schedule.timeline(), given.duty.report, limits)
      }
    }
  }

  // They are if those are kept, too.
  claim if result is some(after) {
    every kept: Roster {
      if is_roster_moved(kept, after.saved, after.delays.all) {
        is_workable_on(kept, to, given.duty, limits)
      }
    }
  }

  claim if result is some(after) { are_left(after.delays.all, trial.delays.all, given) }

  base = trial.base_for(given)
  (owner, taker) = (try base.person(given.person_id), try base.person(to))
  if not is_colleague(taker, owner) or not given.is_on(base) { return none }
  shown = try trial.shown.person(to)
  row = row_after_taking(shown, base, given.duty, trial.saved.limits) catch _ { return none }
  var after = base
  after.set_schedule(to, row.saved)
  after.set_schedule(given.person_id, without(owner.schedule, given.duty))
  left = trial.delays.left_by(given, after)
  prove could_take_on(trial.shown, to, given.duty, limits)
  prove has_taken(row_of(after, to), row_of(base, to), given.duty)
  prove every kept: Roster {
    if is_roster_moved(kept, after, left.all) { is_workable_on(kept, to, given.duty, limits) }
  } by {
    keeping_is_safe(trial, left, given, to, base, after, kept)
  }

  Moved { saved: after, delays: left }
}
