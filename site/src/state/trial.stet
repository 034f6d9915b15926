// The delays that are being tried out. The page shows the roster with them, but they aren't saved
// until the planner keeps them.
import ../rules/crew { Figure, Member }
import ../rules/margin { DelayKind }
import ../rules/roster { Roster }
import ../rules/trials { Delay, Delays, RowHarm, all_harms }
import ./store

// This applies to every cell's slack, and to the next delay that's set.
pub var kind = DelayKind.ground

// Some of these may have lapsed, for a moment after the roster changes.
var wishes = Delays()

pub live delays: Delays = @wishes.standing(store.roster)
pub live is_trying = not @delays.all.is_empty()
pub live roster: Roster = @delays.applied_to(store.roster)
pub live harmed: List<RowHarm> = all_harms(store.roster, @roster)

// Once a delay has lapsed, it's over, and mustn't come back with an Undo.
task forget_when_lapsed {
  run while @wishes != @delays

  @wishes = @delays
}

pub fn figures_before_delay(members: [Member]) -> List<Figure> {
  @delays.figures_before(store.roster, members, @kind)
}

pub fn set(delay: Delay, minutes: Int) { @wishes.set(store.roster, delay, minutes, @kind) }

pub fn set_kind(chosen: DelayKind) { @kind = chosen }

pub fn remove(member: Member) { @wishes = @wishes.without([member]) }

pub fn keep() {
  store.change(saved => saved = @roster)
  discard()
}

pub fn discard() { @wishes = Delays() }

// Returns false if the colleague can't take the duty.
pub fn hand_over(given: Member, to: Int) -> Bool {
  store.catch_up()
  after = @delays.hand_over(store.roster, given, to) else return false
  store.change(saved => saved = after.saved)
  @wishes = after.delays
  true
}
