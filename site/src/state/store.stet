// The roster as it's saved, and the changes to it, each of which is one step for Undo.
import extra/undo
import ../rules/roster { Roster }
import ../rules/sample { sample_roster }
import ./calendar
import ./saving { saved_roster }

var first_visit = sample_roster(calendar.today)
var history = undo.History<Roster>.new(max_steps: 100)

// Whether the latest change was another tab's.
pub var was_changed_elsewhere = false

live saved = saved_roster(@first_visit, on.outside_change: take_in_change())

pub live roster = @saved.value
pub live limits = @roster.limits
pub live is_sample = @saved.is_first_visit
pub live has_save_failed = @saved.has_failed
pub live is_unreadable = @saved.is_unreadable
pub live can_undo = @history.can_undo()
pub live can_redo = @history.can_redo()

fn take_in_change() {
  // Undo would erase what another tab has saved.
  @history.clear()
  @was_changed_elsewhere = true
}

// A tab that was frozen may not have heard of another's save.
pub fn catch_up() { @saved.read_again() }

// This makes no step for Undo, so the planner's own changes go through `change`.
pub fn save(version: Roster) {
  @was_changed_elsewhere = false
  @saved.set(version)
}

// Makes a change to whatever is saved now, as one step for Undo.
pub fn change<R, E>(make_change: fn(edit Roster) -> R fails E) -> R fails E {
  catch_up()
  var changed = copy @roster
  result = make_change(edit changed)
  if changed != @roster {
    @history.record(@roster)
    save(changed)
  }

  result
}

pub fn step_back() {
  catch_up()
  var version = copy @roster
  if @history.undo(edit version) { save(version) }
}

pub fn step_forward() {
  catch_up()
  var version = copy @roster
  if @history.redo(edit version) { save(version) }
}
