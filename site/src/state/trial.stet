// The delays that are being tried out. The page shows the roster with them, but they aren't saved
// until the planner keeps them.
import ../rules/clock { day_text, hours_text }
import ../rules/crew { Figure, Member }
import ../rules/hand_overs { handed_over }
import ../rules/margin { DelayKind }
import ../rules/moves { Moved }
import ../rules/roster { Roster }
import ../rules/swaps { swapped }
import ../rules/trials { Delay, Delays, Lapse, RowHarm, Trial }
import ./dropped
import ./store

// This applies to every cell's slack, and to the next delay that's set.
pub var kind = DelayKind.ground

// Some of these may have lapsed, for a moment after the roster changes.
var wishes = Delays()

pub live current = Trial(store.roster, @wishes)
pub live delays: Delays = @current.delays
pub live is_trying = not @delays.all.is_empty()
pub live shown: Roster = @current.shown
pub live harmed: List<RowHarm> = @current.harms()

// Once a delay has lapsed, it's over, and mustn't come back with an Undo.
task forget_when_lapsed {
  run while @wishes != @delays

  drop_lapsed()
}

fn drop_lapsed() {
  for delay in @wishes.all {
    if delay.lapse(store.roster) is some(lapse) { say_dropped(delay, reason_for(lapse)) }
  }

  @wishes = @delays
}

table reason_for(lapse: Lapse) -> Str {
  :row_gone     => "one of its rows was removed or replaced"
  :duty_changed => "one of its duties changed"
  :crew_changed => "its crew changed"
  :no_room      => "there's no longer room for it"
}

fn say_dropped(delay: Delay, reason: Str) {
  (duty, owner) = (delay.lead.duty, store.roster.person(delay.lead.person_id))
  flight = if duty.flight.is_empty() { "" } else { " on {duty.flight}" }
  whom = if delay.members.size == 1 and owner is some(person) { " for {person.name}" } else { "" }
  dropped.say(
    "The {hours_text(delay.minutes)} delay{flight}{whom} ({day_text(duty.day())})",
    reason,
  )
}

// A tab that was frozen may have delays that another has ended.
fn catch_up() {
  store.catch_up()
  drop_lapsed()
}

pub fn figures_before_delay(members: [Member]) -> List<Figure> {
  @delays.figures_before(store.roster, members, @kind)
}

pub fn set(delay: Delay, minutes: Int) { @wishes.set(store.roster, delay, minutes, @kind) }

pub fn set_kind(chosen: DelayKind) { @kind = chosen }

pub fn remove(member: Member) { @wishes = @wishes.without([member]) }

pub fn keep() {
  catch_up()
  store.change(saved => saved = @shown)
  discard()
}

pub fn discard() { @wishes = Delays() }

// They'd lapse anyway, but by then there would be nobody to name.
pub fn drop_for_new_roster() {
  for delay in @delays.all { say_dropped(delay, "the roster was replaced") }
  discard()
}

// Returns false if the colleague can't take the duty.
pub fn hand_over(given: Member, to: Int) -> Bool {
  catch_up()
  save(handed_over(@current, given, to) else return false)
  true
}

// Returns false if the swap is no longer possible.
pub fn swap(given: Member, theirs: Member) -> Bool {
  catch_up()
  save(swapped(@current, given, theirs) else return false)
  true
}

fn save(after: Moved) {
  store.change(saved => saved = after.saved)
  @wishes = after.delays
}
