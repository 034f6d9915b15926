// The roster, which is saved in the browser, and its earlier versions for Undo.
import storage
import time
import extra/undo
import ../rules/clock { Day, nearest_day }
import ../rules/roster { Roster }
import ../rules/sample { sample_roster }

pub var today: Day = current_day()
var first_visit = sample_roster(current_day())
var history = undo.History<Roster>.new(max_steps: 100)

// Undo would erase what another tab has saved, so its steps are forgotten then.
live slot =
  storage.slot("roster", @first_visit, shows_notice: false, on.outside_change: @history.clear())

pub live roster = @slot.value
pub live limits = @roster.limits
pub live is_sample = @slot.found is none
pub live has_save_failed = @slot.has_failed
pub live is_unreadable = @slot.is_unreadable
pub live can_undo = @history.can_undo()
pub live can_redo = @history.can_redo()

fn current_day() -> Day { nearest_day(time.date(Clock.now()).day_number()) }

task follow_the_date {
  loop {
    await sleep(1m)
    @today = current_day()
  }
}

// A tab that was frozen may not have heard of another's save.
pub fn catch_up() { @slot.read_again() }

// Makes a change to whatever is saved now, as one step for Undo.
pub fn change<R, E>(make_change: fn(edit Roster) -> R fails E) -> R fails E {
  catch_up()
  var changed = copy @roster
  result = make_change(edit changed)
  if changed != @roster {
    @history.record(@roster)
    @slot.set(changed)
  }

  result
}

pub fn step_back() {
  catch_up()
  var version = copy @roster
  if @history.undo(edit version) { @slot.set(version) }
}

pub fn step_forward() {
  catch_up()
  var version = copy @roster
  if @history.redo(edit version) { @slot.set(version) }
}
