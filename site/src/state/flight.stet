// The selected duty's crew, and the delay that's tried on them.
import ../rules/crew { Member, crew_of }
import ../rules/margin { DelayKind }
import ../rules/trials { Delay }
import ./selection
import ./store
import ./trial
import ./typed_minutes

// The duty whose delay is for just its owner, which is remembered even while that has no minutes.
var alone: Member? = none

// The selected duty, as it's saved.
pub live member: Member? = saved_selection()

pub live crew: List<Member> = if @member is some(member) {
  crew_of(store.roster, member)
} else {
  []
}

task start_afresh {
  restart on @member

  typed_minutes.drop()
  @alone = none
}

fn saved_selection() -> Member? {
  (person_id, report) = (try selection.person?.id, try selection.duty?.report)
  duties = (try store.roster.person(person_id)).schedule.duties()
  Member { person_id, duty: try duties.first_where(duty => duty.report == report) }
}

// The delay that a duty is in, or else the one that it would begin.
pub fn delay_of(member: Member) -> Delay {
  trial.delays.of(member) else Delay(store.roster, member, @alone == member)
}

pub fn set_minutes(member: Member, minutes: Int) {
  typed_minutes.finish()
  delay = delay_of(member)
  if delay.is_alone() { @alone = member }
  trial.set(delay, minutes)
}

pub fn nudge(minutes: Int) {
  if @member is some(member) { set_minutes(member, delay_of(member).minutes + minutes) }
}

// A delay that's already being tried keeps its minutes, as far as there's room.
pub fn set_alone(member: Member, is_alone: Bool) {
  minutes = delay_of(member).minutes
  trial.remove(member)
  @alone = if is_alone { member } else { none }
  set_minutes(member, minutes)
}

// A delay has the kind that was chosen when it was last set. So setting the selected duty's again,
// with the same minutes, changes its kind and no other's.
pub fn set_kind(kind: DelayKind) {
  trial.set_kind(kind)
  if @member is some(member) { set_minutes(member, delay_of(member).minutes) }
}
