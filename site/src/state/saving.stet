// Keeps the roster in local storage, and the same in every tab, even once a save has failed.
//
// `storage.slot` does most of that. But after a failed save it holds on to the unsaved version, and
// ignores other tabs until a save works, which would then erase what they had saved. So for that
// time this reads storage itself.
import json
import storage
import ../rules/roster { Roster }
import ./backup
import ./dropped

// `stored` is the text that local storage had when this tab last looked.
type Standing =
  // The slot has what's in local storage.
  | in_step
  // The slot has a version that couldn't be saved, which is still the current one.
  | unsaved(stored: Text?)
  // Another tab has saved since then, so its version is the current one.
  | overtaken(stored: Text, theirs: Roster)

// `first_visit` stands in while nothing that can be read is saved.
pub helper saved_roster(first_visit: Roster, on.outside_change) {
  var standing = Standing.in_step

  live slot = storage.slot(
    backup.roster_key,
    first_visit,
    shows_notice: false,
    on.outside_change: hear_other_tab(),
  )

  live other_tabs = storage.watch(backup.roster_key, on.outside_change: look_if_unsaved())

  pub live value = if @standing is :overtaken(_, theirs) { theirs } else { @slot.value }
  pub live is_first_visit = @slot.found is none
  pub live has_failed = @standing is :unsaved(_)
  pub live is_unreadable = @slot.is_unreadable

  pub fn set(version: Roster) {
    @slot.set(version)
    if @slot.has_failed { backup.lend_room(() => @slot.set(version)) }
    if @slot.has_failed {
      @standing = :unsaved(Storage.get(:local, backup.roster_key))
    } else {
      @standing = :in_step
      backup.renew()
    }
  }

  pub fn read_again() {
    @slot.read_again()
    look_if_unsaved()
  }

  fn hear_other_tab() {
    on.outside_change()
    if not @is_first_visit { backup.renew_if_behind() }
  }

  fn look_if_unsaved() {
    seen: Text? = match @standing {
      :in_step => return
      :unsaved(stored) => stored
      :overtaken(stored, _) => stored
    }

    text = Storage.get(:local, backup.roster_key) else return
    if text == seen { return }
    theirs = json.try_decode<Roster>(text) else return
    if @has_failed {
      dropped.say("What this tab couldn't save", "another tab has saved a change")
    }

    @standing = :overtaken(text, theirs)
    hear_other_tab()
  }
}
