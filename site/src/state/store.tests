import json
import test_tabs { BrowserTab, css, open_tab, wait }
import ../helpers {
  cell, contents, enter, notices, open_file, open_with, saved_in, times_on, verdict,
}
import ../rules/helpers as rows { day_zero, swap_roster, with_typed }
import ./edits { Edit, begin, finish }

with test_tabs

// Takes steps in another tab. One that's frozen, or in the back/forward cache, doesn't hear of
// them.
fn elsewhere(tab: BrowserTab, steps: fn(BrowserTab)) {
  other = open_tab("/", browser: "other")
  other.store(:local, "roster", tab.stored(:local, "roster"))
  steps(other)
  tab.store(:local, "roster", other.stored(:local, "roster"), is_heard: false)
}

test "a tab that slept through another's save doesn't erase it" {
  tab = open_tab("/")
  elsewhere(tab, other => enter(other, "Priya", 1, "leave"))
  enter(tab, "Jonas", 0, "leave")
  tab.reload()
  expect [contents(tab, "Priya", 1), contents(tab, "Jonas", 0)] == ["leave", "leave"]
}

test "a tab that slept doesn't hand a duty to someone who has gone on leave meanwhile" {
  tab = open_tab("/")
  elsewhere(tab, other => enter(other, "Jonas", 0, "leave"))
  tab.click("Hand over Mon 1 Mar to Jonas Lindqvist")
  expect [contents(tab, "Amara", 0), contents(tab, "Jonas", 0)] == ["0815–1805", "leave"]
  expect tab.is_visible("Jonas Lindqvist can no longer take that duty.")
}

test "saving one limit doesn't put back another that was tightened in a second tab" {
  (first, second) = (open_tab("/"), open_tab("/"))
  for tab in [first, second] { tab.click("Limits") }
  second.type("Hours of limit 4", "109")
  second.click("Save limits")
  first.type("Hours of limit 1", "12:30")
  first.click("Save limits")
  expect verdict(first, "Amara", 9) == "−0:15 14d duty"
}

test "a cell that was only opened doesn't erase what a second tab has typed there" {
  (first, second) = (open_tab("/"), open_tab("/"))
  first.double_click(cell("Jonas", 0))
  enter(second, "Jonas", 0, "0600-1400 5")
  first.click(cell("Priya", 0))
  expect contents(second, "Jonas", 0) == "0600–1400"
}

// Another tab changes the cell that's opened, the person who's renamed, and a different limit.
fn save_other_changes(tab: BrowserTab, is_heard: Bool = true) {
  var changed = with_typed(sample_roster(day_zero), "Priya Raman", [(1, "leave")])
  changed.people[2].role = "Trainer"
  changed.limits[3] = :total(:duty, 14, 109 * 60 + 30)
  tab.store(:local, "roster", json.encode(changed), is_heard: is_heard)
}

// Leaves out the order of the limits, and the random id of anyone who's added to the sample's nine.
fn comparable(roster: Roster) -> Roster {
  var saved = roster
  if saved.people.size == 10 { saved.people[9].id = 10 }
  saved.limits.sort_by(limit => json.encode(limit))
  saved
}

test "changes that overlap in two tabs end up as if they were made in turn" {
  set_time_limit(3m)
  in_turn = open_tab("/", browser: "in turn")
  kind = Edit.all[each(0..Edit.all.size)]
  save_other_changes(in_turn)
  begin(in_turn, kind)
  finish(in_turn, kind)

  tab = open_tab("/")
  begin(tab, kind)
  save_other_changes(tab, is_heard: each(true, false))
  finish(tab, kind)
  expect comparable(saved_in(tab)) == comparable(saved_in(in_turn))
}

test "Undo and Redo never go back past another tab's save, even one that wasn't heard" {
  set_time_limit(2m)
  tab = open_tab("/")
  for day in [3, 4] { enter(tab, "Hanna", day, "leave") }
  tab.click("Undo")
  elsewhere(tab, other => enter(other, "Priya", 1, "leave"))
  if each(false, true) { enter(tab, "Jonas", 0, "leave") }
  key = each("ctrl+z", "ctrl+shift+z")
  for _ in 0..3 { tab.press(key) }
  tab.reload()
  expect [contents(tab, "Priya", 1), contents(tab, "Hanna", 3), contents(tab, "Hanna", 4)]
    == ["leave", "leave", "off"]
}

test "a tab that still shows the sample asks before it replaces what another has saved" {
  tab = open_tab("/")
  tab.click("Roster")
  save_other_changes(tab, is_heard: false)
  tab.click("Start empty")
  expect tab.is_visible("Replace everyone on this roster?")
}

test "a change that can't be saved is reported" {
  tab = open_tab("/")
  tab.set_storage_full(true)
  enter(tab, "Jonas", 0, "leave")
  expect tab.has_text(css(".trouble"), "couldn't be saved")
  expect contents(tab, "Jonas", 0) == "leave"
}

test "the browser asks before a change that couldn't be saved is lost" {
  tab = open_tab("/")
  tab.set_storage_full(true)
  enter(tab, "Jonas", 0, "leave")
  tab.click("Roster")
  tab.click("Download CSV")
  expect tab.downloads().size == 1 and tab.browser_messages() == []
  tab.reload()
  expect tab.browser_messages() == ["Leave site?"]
}

test "changes that couldn't be saved are saved with the first that can" {
  tab = open_tab("/")
  if each(false, true) { enter(tab, "Hanna", 2, "leave") }
  tab.set_storage_full(true)
  for day in [3, 4] { enter(tab, "Hanna", day, "leave") }
  tab.set_storage_full(false)
  enter(tab, "Hanna", 5, "leave")
  tab.reload()
  expect [3, 4, 5].all(day => contents(tab, "Hanna", day) == "leave")
}

fn without_room(tab: BrowserTab, steps: fn()) {
  tab.set_storage_full(true)
  steps()
  tab.set_storage_full(false)
  expect tab.has_text(css(".trouble"), "couldn't be saved")
}

test "Undo of a file that couldn't be saved doesn't erase what a second tab has saved since" {
  (first, second) = (open_with(swap_roster()), open_tab("/"))
  without_room(first, () => open_file(first, sample_roster(day_zero).people))
  enter(second, "Gus", 1, "leave")
  first.press("ctrl+z")
  for tab in [first, second] {
    tab.reload()
    expect times_on(tab, 1) == ["off", "0700–1500", "1400–2200", "leave", "1400–2200"]
  }
}

test "an edit after a failed save keeps a second tab's save, and the unsaved change is dropped" {
  (first, second) = (open_with(swap_roster()), open_tab("/"))
  without_room(first, () => enter(first, "Ann", 3, "0900-1700 5 RC3"))
  enter(second, "Gus", 1, "off")
  enter(first, "Hal", 1, "off")
  wait(10m)
  expect notices(first).size == 1 and notices(second) == []
  first.reload()
  expect times_on(first, 1) == ["off", "0700–1500", "1400–2200", "off", "off"]
  expect contents(first, "Ann", 3) == "off"
}

test "whatever a tab does after a failed save, it does to what another tab has saved since" {
  set_time_limit(3m)
  in_turn = open_tab("/", browser: "in turn")
  kind = Edit.all[each(0..Edit.all.size)]
  save_other_changes(in_turn)
  begin(in_turn, kind)
  finish(in_turn, kind)

  // The other tab saves twice, since a tab mustn't stop listening once it has caught up.
  (tab, is_heard) = (open_tab("/"), each(true, false))
  without_room(tab, () => enter(tab, "Idris", 5, "leave"))
  tab.click(cell("Amara", 0))
  begin(tab, kind)
  tab.store(:local, "roster", json.encode(sample_roster(day_zero)), is_heard: is_heard)
  save_other_changes(tab, is_heard: is_heard)
  finish(tab, kind)

  // A cell that was only opened saves nothing, so Undo is what makes that tab look.
  if kind is :opened { tab.press("ctrl+z") }
  expect comparable(saved_in(tab)) == comparable(saved_in(in_turn))
  expect notices(tab).size == 1 and not tab.is_visible(css(".trouble"))
}

test "a name that would now be refused still loads, and stays when its row is changed" {
  tab = open_tab("/")
  tab.store(:local, "roster", json.encode(sample_roster(day_zero)).replace("RC204", "RC1 2:45 RC2"))
  tab.reload()
  enter(tab, "Amara", 3, "leave")
  expect contents(tab, "Amara", 3) == "leave"
  expect tab.texts(cell("Amara", 0, part: ".flight > span"))[0] == "RC1 2:45 RC2"
}

test "the sample doesn't pass for a saved roster that can't be read" {
  tab = open_tab("/")
  tab.store(:local, "roster", "\{\"people\": 7}")
  expect tab.has_text(css(".trouble"), "couldn't be read")
}
