import test_tabs { BrowserTab, open_tab }
import ../helpers { cell, contents, enter, verdict }

with test_tabs

// A tab that's frozen, or in the back/forward cache, doesn't hear what another saves.
fn save_unheard(tab: BrowserTab, person: Int, day: Int, text: Str) {
  other = open_tab("/", browser: "other")
  other.store(:local, "roster", tab.stored(:local, "roster"))
  enter(other, person, day, text)
  tab.store(:local, "roster", other.stored(:local, "roster"), is_heard: false)
}

test "a tab that slept through another's save doesn't erase it" {
  tab = open_tab("/")
  save_unheard(tab, 3, 1, "leave")
  enter(tab, 2, 0, "leave")
  tab.reload()
  expect [contents(tab, 3, 1), contents(tab, 2, 0)] == ["leave", "leave"]
}

test "nor does it hand a duty to someone who has gone on leave meanwhile" {
  tab = open_tab("/")
  save_unheard(tab, 2, 0, "leave")
  tab.click("Hand over Mon 1 Mar to Jonas Lindqvist")
  expect [contents(tab, 1, 0), contents(tab, 2, 0)] == ["0815–1805", "leave"]
  expect tab.is_visible("Jonas Lindqvist can no longer take that duty.")
}

test "saving one limit doesn't put back another that was tightened in a second tab" {
  (first, second) = (open_tab("/"), open_tab("/"))
  for tab in [first, second] { tab.click("Limits") }
  second.type("Hours of limit 4", "109")
  second.click("Save limits")
  first.type("Hours of limit 1", "12:30")
  first.click("Save limits")
  expect verdict(first, 1, 9) == "−0:15 14d duty"
}

test "a cell that was only opened doesn't erase what a second tab has typed there" {
  (first, second) = (open_tab("/"), open_tab("/"))
  first.double_click(cell(2, 0))
  enter(second, 2, 0, "0600-1400 5")
  first.click(cell(3, 0))
  expect contents(second, 2, 0) == "0600–1400"
}
