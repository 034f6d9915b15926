// The selected duty's crew, and the delay that's tried on them.
import ../rules/crew { Member, crew_of }
import ../rules/margin { DelayKind }
import ../rules/trials { Delay }
import ./dropped
import ./selection
import ./store
import ./trial

// The duty whose delay is for just its owner, which is remembered even while that has no minutes.
var alone: Member? = none

// The delay field has typing that hasn't been entered yet.
var is_typing = false

// The selected duty, as it's saved.
pub live member: Member? = saved_selection()

pub live crew: List<Member> = if @member is some(member) {
  crew_of(store.roster, member)
} else {
  []
}

task start_afresh {
  restart on @member

  if @is_typing {
    dropped.say("The delay that you were typing", "its duty was changed or removed")
  }

  @is_typing = false
  @alone = none
}

fn saved_selection() -> Member? {
  (person_id, report) = (try selection.person?.id, try selection.duty?.report)
  duties = (try store.roster.person(person_id)).schedule.duties()
  Member { person_id, duty: try duties.first_where(duty => duty.report == report) }
}

// The delay that a duty is in, or else the one that it would begin.
pub fn delay_of(member: Member) -> Delay {
  trial.delays.of(member) else Delay(store.roster, member, @alone == member)
}

pub fn set_minutes(member: Member, minutes: Int) {
  @is_typing = false
  delay = delay_of(member)
  if delay.is_alone() { @alone = member }
  trial.set(delay, minutes)
}

fn is_in_field() -> Bool {
  Window.find("#delay-minutes", "").any(((_, is_active)) => is_active)
}

pub fn begin_typing() { @is_typing = true }

// If the focus has only gone to another window, the typing waits.
pub fn leave_field() {
  if not is_in_field() { @is_typing = false }
}

// Selecting another duty removes the field, and a field that goes while it has the focus loses
// what's typed in it. So a press on the grid waits for this first.
pub fn enter_typed_minutes() {
  if not is_in_field() { return }
  Window.focus("grid")

  // The focus moves at the first draw, and the field's handler has run by the second.
  await next_draw()
  await next_draw()
}

pub fn nudge(minutes: Int) {
  if @member is some(member) { set_minutes(member, delay_of(member).minutes + minutes) }
}

// A delay that's already being tried keeps its minutes, as far as there's room.
pub fn set_alone(member: Member, is_alone: Bool) {
  minutes = delay_of(member).minutes
  trial.remove(member)
  @alone = if is_alone { member } else { none }
  set_minutes(member, minutes)
}

pub fn set_kind(kind: DelayKind) {
  trial.set_kind(kind)
  nudge(0)
}
