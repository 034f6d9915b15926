import json
import test_tabs { BrowserTab, open_tab }
import ../helpers { cell, contents, enter, saved_in, verdict }
import ../rules/helpers as rows { day_zero }
import ./edits { Edit, begin, comparable, finish, save_other_changes }

with test_tabs

// Takes steps in another tab. One that's frozen, or in the back/forward cache, doesn't hear of
// them.
fn elsewhere(tab: BrowserTab, steps: fn(BrowserTab)) {
  other = open_tab("/", browser: "other")
  other.store(:local, "roster", tab.stored(:local, "roster"))
  steps(other)
  tab.store(:local, "roster", other.stored(:local, "roster"), is_heard: false)
}

test "a tab that slept through another's save doesn't erase it" {
  tab = open_tab("/")
  elsewhere(tab, other => enter(other, "Priya", 1, "leave"))
  enter(tab, "Jonas", 0, "leave")
  tab.reload()
  expect [contents(tab, "Priya", 1), contents(tab, "Jonas", 0)] == ["leave", "leave"]
}

test "a tab that slept doesn't hand a duty to someone who has gone on leave meanwhile" {
  tab = open_tab("/")
  elsewhere(tab, other => enter(other, "Jonas", 0, "leave"))
  tab.click("Hand over Mon 1 Mar to Jonas Lindqvist")
  expect [contents(tab, "Amara", 0), contents(tab, "Jonas", 0)] == ["0815–1805", "leave"]
  expect tab.is_visible("Jonas Lindqvist can no longer take that duty.")
}

test "saving one limit doesn't put back another that was tightened in a second tab" {
  (first, second) = (open_tab("/"), open_tab("/"))
  for tab in [first, second] { tab.click("Limits") }
  second.type("Hours of limit 4", "109")
  second.click("Save limits")
  first.type("Hours of limit 1", "12:30")
  first.click("Save limits")
  expect verdict(first, "Amara", 9) == "−0:15 14d duty"
}

test "a cell that was only opened doesn't erase what a second tab has typed there" {
  (first, second) = (open_tab("/"), open_tab("/"))
  first.double_click(cell("Jonas", 0))
  enter(second, "Jonas", 0, "0600-1400 5")
  first.click(cell("Priya", 0))
  expect contents(second, "Jonas", 0) == "0600–1400"
}

test "changes that overlap in two tabs end up as if they were made in turn" {
  set_time_limit(3m)
  in_turn = open_tab("/", browser: "in turn")
  kind = Edit.all[each(0..Edit.all.size)]
  save_other_changes(in_turn)
  begin(in_turn, kind)
  finish(in_turn, kind)

  tab = open_tab("/")
  begin(tab, kind)
  save_other_changes(tab, is_heard: each(true, false))
  finish(tab, kind)
  expect comparable(saved_in(tab)) == comparable(saved_in(in_turn))
}

test "Undo and Redo never go back past another tab's save, even one that wasn't heard" {
  set_time_limit(2m)
  tab = open_tab("/")
  for day in [3, 4] { enter(tab, "Hanna", day, "leave") }
  tab.click("Undo")
  elsewhere(tab, other => enter(other, "Priya", 1, "leave"))
  if each(false, true) { enter(tab, "Jonas", 0, "leave") }
  key = each("ctrl+z", "ctrl+shift+z")
  for _ in 0..3 { tab.press(key) }
  tab.reload()
  expect [contents(tab, "Priya", 1), contents(tab, "Hanna", 3), contents(tab, "Hanna", 4)]
    == ["leave", "leave", "off"]
}

test "a tab that still shows the sample asks before it replaces what another has saved" {
  tab = open_tab("/")
  tab.click("Roster")
  save_other_changes(tab, is_heard: false)
  tab.click("Start empty")
  expect tab.is_visible("Replace everyone on this roster?")
}

test "a name that would now be refused still loads, and stays when its row is changed" {
  tab = open_tab("/")
  tab.store(:local, "roster", json.encode(sample_roster(day_zero)).replace("RC204", "RC1 2:45 RC2"))
  tab.reload()
  enter(tab, "Amara", 3, "leave")
  expect contents(tab, "Amara", 3) == "leave"
  expect tab.texts(cell("Amara", 0, part: ".flight > span"))[0] == "RC1 2:45 RC2"
}
