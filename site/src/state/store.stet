// The roster, which is saved in the browser, and its earlier versions for Undo.
import json
import storage
import time
import extra/undo
import ../rules/clock { Day, nearest_day }
import ../rules/roster { Roster }
import ../rules/sample { sample_roster }
import ./backup
import ./dropped

pub var today: Day = current_day()
var first_visit = sample_roster(current_day())
var history = undo.History<Roster>.new(max_steps: 100)

// The roster isn't shown until anything that a crash took is back, since a change to it would then
// replace the backup. It's `unchecked` if the backup can't be read.
pub type Stage = opening | unchecked | open

pub var stage = Stage.opening

// Whether the latest change was another tab's.
pub var was_changed_elsewhere = false

live slot = storage.slot(
  backup.roster_key,
  @first_visit,
  shows_notice: false,
  on.outside_change: take_in_change(),
)

// After a failed save, the slot holds on to that version and ignores other tabs until a save works.
// So for that time this file reads storage itself, and keeps the text that it last saw there, and
// any version that another tab has saved.
var seen_text: Text? = none
var theirs: Roster? = none

live other_tabs = storage.watch(backup.roster_key, on.outside_change: read_past_slot())

pub live roster = @theirs else @slot.value
pub live limits = @roster.limits
pub live is_sample = @slot.found is none
pub live has_save_failed = @slot.has_failed and @theirs is none
pub live is_unreadable = @slot.is_unreadable
pub live can_undo = @history.can_undo()
pub live can_redo = @history.can_redo()

fn current_day() -> Day { nearest_day(time.date(Clock.now()).day_number()) }

task follow_the_date {
  loop {
    await sleep(1m)
    @today = current_day()
  }
}

task recover {
  lost = await backup.lost_text() catch _ {
    @stage = :unchecked
    return
  }

  if lost is some(text) {
    save(json.try_decode<Roster>(text) else {
      @stage = :unchecked
      return
    })
  } else if not @is_sample {
    backup.renew_if_behind()
  }

  @stage = :open
}

task stop_waiting {
  run while @stage is :opening

  await sleep(5s)
  @stage = :unchecked
}

fn take_in_change() {
  // Undo would erase what another tab has saved.
  @history.clear()
  @was_changed_elsewhere = true
  if not @is_sample { backup.renew_if_behind() }
}

fn read_past_slot() {
  if not @slot.has_failed { return }
  text = Storage.get(:local, backup.roster_key) else return
  if text == @seen_text { return }
  saved = json.try_decode<Roster>(text) else return
  if @has_save_failed {
    dropped.say("What this tab couldn't save", "another tab has saved a change")
  }

  @seen_text = text
  @theirs = saved
  take_in_change()
}

fn save(version: Roster) {
  @was_changed_elsewhere = false
  @theirs = none
  @slot.set(version)
  if @has_save_failed { backup.lend_room(() => @slot.set(version)) }
  @seen_text = if @has_save_failed { Storage.get(:local, backup.roster_key) } else { none }
  if not @has_save_failed { backup.renew() }
}

// A tab that was frozen may not have heard of another's save.
pub fn catch_up() {
  @slot.read_again()
  read_past_slot()
}

// Makes a change to whatever is saved now, as one step for Undo.
pub fn change<R, E>(make_change: fn(edit Roster) -> R fails E) -> R fails E {
  catch_up()
  var changed = copy @roster
  result = make_change(edit changed)
  if changed != @roster {
    @history.record(@roster)
    save(changed)
  }

  result
}

pub fn step_back() {
  catch_up()
  var version = copy @roster
  if @history.undo(edit version) { save(version) }
}

pub fn step_forward() {
  catch_up()
  var version = copy @roster
  if @history.redo(edit version) { save(version) }
}
