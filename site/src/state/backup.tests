import json
import test_tabs { BrowserTab, css, open_tab, wait }
import ../helpers { cell, contents, enter, saved_in }
import ../rules/helpers as rows { with_typed }
import ./edits { Edit, begin, finish }

with test_tabs

// What local storage has now, which is all that a browser may have put on disk so far.
fn on_disk(tab: BrowserTab) -> List<(Text, Text?)> {
  tab.stored_keys(:local).map(key => (key, tab.stored(:local, key)))
}

// A browser that's killed keeps its files, but its local storage goes back to what was on disk.
fn crash(tab: BrowserTab, disk: [(Text, Text?)]) {
  tab.hide()
  for key in tab.stored_keys(:local) { tab.store(:local, key, none, is_heard: false) }
  for (key, text) in disk { tab.store(:local, key, text, is_heard: false) }
  tab.reload()
  tab.show()
}

test "every kind of change outlasts a crash five seconds later" {
  set_time_limit(3m)
  (tab, kind) = (open_tab("/"), Edit.all[each(0..Edit.all.size)])
  disk = on_disk(tab)
  enter(tab, "Hanna", 2, "leave")
  tab.click(cell("Amara", 0))
  begin(tab, kind)
  finish(tab, kind)
  saved = saved_in(tab)
  wait(5s)
  crash(tab, disk)
  expect saved_in(tab) == saved
  expect contents(tab, "Hanna", 2) == "leave"
}

// The page as it was before it kept any files, which may still be open in some tab.
fn save_in_old_page(tab: BrowserTab, day: Int, text: Str, is_heard: Bool = true) {
  changed = with_typed(saved_in(tab), "Hanna Novak", [(day, Text(text))])
  tab.store(:local, "roster", json.encode(changed), is_heard: is_heard)
}

// Each of these takes back a change, so that the roster is again one that has been saved before.
type Reversal = typed | undone | other_tab | old_page | old_page_unheard

test "a crash leaves the last change, whoever made it and however much was on disk" {
  set_time_limit(3m)
  tab = open_tab("/")
  var disks = [on_disk(tab)].list()
  for day in [2, 3] {
    enter(tab, "Hanna", day, "leave")
    wait(1s)
    disks.push(on_disk(tab))
  }

  match Reversal.all[each(0..Reversal.all.size)] {
    :typed => enter(tab, "Hanna", 3, "off")
    :undone => tab.click("Undo")
    :other_tab => {
      other = open_tab("/")
      enter(other, "Hanna", 3, "off")
      wait(1s)
      other.close()
    }
    :old_page => save_in_old_page(tab, 3, "off")
    :old_page_unheard => {
      save_in_old_page(tab, 3, "off", is_heard: false)
      tab.reload()
    }
  }

  wait(5s)
  disks.push(on_disk(tab))
  crash(tab, disks[each(0, 2, 3)])
  expect [contents(tab, "Hanna", 2), contents(tab, "Hanna", 3)] == ["leave", "off"]
  expect not tab.is_visible(css(".trouble"))
}

test "a change after a crash is added to what came back, and outlasts another crash" {
  tab = open_tab("/")
  disk = on_disk(tab)
  for day in [2, 3] {
    enter(tab, "Hanna", day, "leave")
    wait(5s)
    crash(tab, disk)
  }

  expect [contents(tab, "Hanna", 2), contents(tab, "Hanna", 3)] == ["leave", "leave"]
  expect tab.is_disabled("Undo")
}

test "the backup doesn't put back what the old page changed while no new one was open" {
  tab = open_tab("/")
  enter(tab, "Hanna", 3, "leave")
  wait(5s)
  save_in_old_page(tab, 3, "off", is_heard: false)
  tab.reload()
  expect contents(tab, "Hanna", 3) == "off"
}

test "a backup that can't be read is reported, and left until something is changed" {
  tab = open_tab("/")
  enter(tab, "Hanna", 2, "leave")
  tab.store_file("roster/9000000000000", "\{".bytes)
  tab.reload()
  wait(5s)
  expect tab.has_text(css(".trouble"), "backup couldn't be read")
  expect contents(tab, "Hanna", 2) == "leave"
    and tab.stored_file("roster/9000000000000") is not none

  // Its stamp is far ahead of the clock, and yet the next copy has to be the newer.
  enter(tab, "Hanna", 3, "leave")
  wait(5s)
  tab.reload()
  expect contents(tab, "Hanna", 3) == "leave" and not tab.is_visible(css(".trouble"))
  expect tab.stored_file("roster/9000000000000") is none
}
