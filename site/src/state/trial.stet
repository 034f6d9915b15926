// A delay that's being tried out. The page shows the roster with it, but it isn't saved until the
// planner keeps it.
import ../rules/clock { Minutes }
import ../rules/delay { Harm, harms, late_by, longest_delay, with_delay }
import ../rules/margin { DelayKind }
import ../rules/offers { handed_over }
import ../rules/roster { Person, Roster }
import ../rules/schedule { Duty, Schedule }
import ./store

// `duty` is as it's saved, without the delay.
data Wish { person_id: Int, duty: Duty, minutes: Minutes }

// `person` is as they're saved too, and `schedule` and `late_duty` have the delay.
pub data Trial { person: Person, duty: Duty, minutes: Minutes, schedule: Schedule, late_duty: Duty }

// This applies to every cell's slack, as well as to a trial.
pub var kind = DelayKind.ground

var wish: Wish? = none

pub live current: Trial? = if @wish is some(wish) {
  trial_of(wish, store.roster, @kind)
} else {
  none
}

pub live roster: Roster = roster_with(@current)

pub live harmed: List<Harm> = if @current is some(trial) {
  harms(trial.person.schedule, trial.schedule, store.limits)
} else {
  []
}

fn trial_of(wish: Wish, saved: Roster, kind: DelayKind) -> Trial? {
  person = try saved.person(wish.person_id)
  schedule = try with_delay(person.schedule, wish.duty, wish.minutes, kind)
  Trial {
    person,
    duty: wish.duty,
    minutes: wish.minutes,
    schedule,
    late_duty: late_by(wish.duty, wish.minutes, kind),
  }
}

fn roster_with(trial: Trial?) -> Roster {
  var shown = store.roster
  if trial is some(tried) { shown.set_schedule(tried.person.id, tried.schedule) }
  shown
}

// Once its duty has been changed, a trial is over, and mustn't come back with an Undo.
task forget_when_stale {
  run while @wish is not none and @current is none

  @wish = none
}

// The trial, if it's of this duty as the page shows it.
pub fn of(person_id: Int, shown: Duty) -> Trial? {
  trial = try @current
  if trial.person.id == person_id and trial.late_duty == shown { trial } else { none }
}

// There's one trial at a time, so this replaces any other. A delay stops where there's no more
// room.
pub fn set_delay(person: Person, duty: Duty, minutes: Int) {
  fitting = minutes.clamp(0, longest_delay(person.schedule, duty))
  @wish = if fitting == 0 { none } else { Wish { person_id: person.id, duty, minutes: fitting } }
}

pub fn set_kind(chosen: DelayKind) { @kind = chosen }

pub fn keep() {
  store.change(saved => saved = @roster)
  discard()
}

pub fn discard() { @wish = none }

// Returns false if the colleague can't take the duty. A trial goes on if a duty that it harms is
// handed over, and is kept if its own duty is.
pub fn hand_over(shown: Duty, from: Int, to: Int) -> Bool {
  is_tried = of(from, shown) is not none
  store.change(saved => {
    saved = handed_over(if is_tried { @roster } else { saved }, @roster, shown, from, to) else return false
    true
  })
}
