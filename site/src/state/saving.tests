import test_tabs { BrowserTab, css, open_tab, wait }
import ../helpers { cell, contents, enter, notices, open_file, open_with, saved_in, times_on }
import ../rules/helpers as rows { day_zero, swap_roster }
import ../rules/sample { sample_roster }
import ./edits { Edit, begin, comparable, finish, save_other_changes }

with test_tabs

test "the sample doesn't pass for a saved roster that can't be read" {
  tab = open_tab("/")
  tab.store(:local, "roster", "\{\"people\": 7}")
  expect tab.has_text(css(".trouble"), "couldn't be read")
}

test "a change that can't be saved is reported" {
  tab = open_tab("/")
  tab.set_storage_full(true)
  enter(tab, "Jonas", 0, "leave")
  expect tab.has_text(css(".trouble"), "couldn't be saved")
  expect contents(tab, "Jonas", 0) == "leave"
}

test "the browser asks before a change that couldn't be saved is lost" {
  tab = open_tab("/")
  tab.set_storage_full(true)
  enter(tab, "Jonas", 0, "leave")
  tab.click("Roster")
  tab.click("Download CSV")
  expect tab.downloads().size == 1 and tab.browser_messages() == []
  tab.reload()
  expect tab.browser_messages() == ["Leave site?"]
}

test "changes that couldn't be saved are saved with the first that can" {
  tab = open_tab("/")
  if each(false, true) { enter(tab, "Hanna", 2, "leave") }
  tab.set_storage_full(true)
  for day in [3, 4] { enter(tab, "Hanna", day, "leave") }
  tab.set_storage_full(false)
  enter(tab, "Hanna", 5, "leave")
  tab.reload()
  expect [3, 4, 5].all(day => contents(tab, "Hanna", day) == "leave")
}

fn without_room(tab: BrowserTab, steps: fn()) {
  tab.set_storage_full(true)
  steps()
  tab.set_storage_full(false)
  expect tab.has_text(css(".trouble"), "couldn't be saved")
}

test "Undo of a file that couldn't be saved doesn't erase what a second tab has saved since" {
  (first, second) = (open_with(swap_roster()), open_tab("/"))
  without_room(first, () => open_file(first, sample_roster(day_zero).people))
  enter(second, "Gus", 1, "leave")
  first.press("ctrl+z")
  for tab in [first, second] {
    tab.reload()
    expect times_on(tab, 1) == ["off", "0700–1500", "1400–2200", "leave", "1400–2200"]
  }
}

test "an edit after a failed save keeps a second tab's save, and the unsaved change is dropped" {
  (first, second) = (open_with(swap_roster()), open_tab("/"))
  without_room(first, () => enter(first, "Ann", 3, "0900-1700 5 RC3"))
  enter(second, "Gus", 1, "off")
  enter(first, "Hal", 1, "off")
  wait(10m)
  expect notices(first).size == 1 and notices(second) == []
  first.reload()
  expect times_on(first, 1) == ["off", "0700–1500", "1400–2200", "off", "off"]
  expect contents(first, "Ann", 3) == "off"
}

test "whatever a tab does after a failed save, it does to what another tab has saved since" {
  set_time_limit(3m)
  in_turn = open_tab("/", browser: "in turn")
  kind = Edit.all[each(0..Edit.all.size)]
  save_other_changes(in_turn)
  begin(in_turn, kind)
  finish(in_turn, kind)

  // The other tab saves twice, since a tab mustn't stop listening once it has caught up.
  (tab, is_heard) = (open_tab("/"), each(true, false))
  without_room(tab, () => enter(tab, "Idris", 5, "leave"))
  tab.click(cell("Amara", 0))
  begin(tab, kind)
  tab.store(:local, "roster", json.encode(sample_roster(day_zero)), is_heard: is_heard)
  save_other_changes(tab, is_heard: is_heard)
  finish(tab, kind)

  // A cell that was only opened saves nothing, so Undo is what makes that tab look.
  if kind is :opened { tab.press("ctrl+z") }
  expect comparable(saved_in(tab)) == comparable(saved_in(in_turn))
  expect notices(tab).size == 1 and not tab.is_visible(css(".trouble"))
}
