import json
import test_tabs { BrowserTab, css, open_tab, wait }
import ../helpers { cell, contents, enter, notices, open_with, saved_in, times_on, try_delay }
import ../rules/helpers as rows { usual_roster, with_typed }

with test_tabs

fn open_with_two_delays() -> BrowserTab {
  tab = open_with(usual_roster())
  try_delay(tab, "Ed", 0, 20)
  try_delay(tab, "Ann", 0, 90)
  tab
}

fn is_rc1_dropped(tab: BrowserTab, reason: Str) -> Bool {
  notices(tab) is [notice]
    and notice.contains("The 1:30 delay on RC1 (Mon 1 Mar) was dropped, since {reason}.")
}

test "when another tab adds to a crew, its delay is dropped, and the notice waits to be read" {
  tab = open_with_two_delays()
  enter(open_tab("/"), "Flo", 0, "0800-1800 6 RC1")
  wait(10m)
  expect is_rc1_dropped(tab, "its crew changed")
  expect times_on(tab, 0)
    == ["0800–1800", "0800–1800", "0700–1800", "1800–2300", "0900–1850", "0800–1800"]
  expect tab.is_visible("Trying +0:20 for Ed on Mon 1 Mar.")
}

test "an edit drops a delay for good if it changes one of its duties or takes its room" {
  tab = open_with_two_delays()
  enter(tab, "Cy", 0, "0700-1800 6 RC1; 1930-2000 0")
  expect notices(tab) == [] and contents(tab, "Ann", 0) == "0800–1930"
  if each(false, true) {
    enter(tab, "Cy", 0, "0700-1800 6 RC1; 1929-2000 0")
    expect is_rc1_dropped(tab, "there's no longer room for it")
  } else {
    enter(tab, "Ben", 0, "0800-1800 5 rc 1")
    expect is_rc1_dropped(tab, "one of its duties changed")
  }

  tab.click("Undo")
  expect [contents(tab, "Ann", 0), contents(tab, "Ed", 0)] == ["0800–1800", "0900–1850"]
}

test "an Undo that takes someone out of a crew drops its delay" {
  tab = open_with(usual_roster())
  enter(tab, "Flo", 0, "0800-1800 6 RC1")
  try_delay(tab, "Ann", 0, 90)
  tab.click("Undo")
  expect is_rc1_dropped(tab, "one of its duties changed") and contents(tab, "Ann", 0) == "0800–1800"
}

test "a change that wasn't heard of never lets part of a crew's delay be saved" {
  set_time_limit(2m)
  tab = open_with_two_delays()
  changed = with_typed(usual_roster(), each("Cy", "Di"), [(0, "0600-1800 6 RC1")])
  tab.click(cell("Ben", 0))
  tab.store(:local, "roster", json.encode(changed), is_heard: false)
  if each(false, true) {
    tab.click("Keep delays")
    expect saved_in(tab) == with_typed(changed, "Ed", [(0, "0900-1850 6 RC11")])
  } else {
    tab.click("Hand over Mon 1 Mar to Flo")
    expect saved_in(tab) == changed and tab.is_visible("Flo can no longer take that duty.")
  }

  expect notices(tab).size == 1
}

test "nothing is said to be dropped when it's kept, discarded or handed over" {
  tab = open_with_two_delays()
  try_delay(tab, "Di", 0, 10)
  tab.click(cell("Ben", 0))
  button = each("Keep delays", "Discard", "Hand over Mon 1 Mar to Flo")
  tab.click(button)
  expect notices(tab) == []
  expect tab.count(css(".delay")) == if button.starts_with("Hand") { 2 } else { 0 }
}

test "replacing the roster drops each delay, and says so" {
  tab = open_tab("/")
  try_delay(tab, "Mei", 0, 10)
  tab.click("Roster")
  tab.click("Load the sample")
  expect notices(tab) is [notice]
    and notice.contains("The 0:10 delay on Sim for Mei Tanaka (Mon 1 Mar) was dropped")
  expect not tab.is_visible("Keep delay")
}
