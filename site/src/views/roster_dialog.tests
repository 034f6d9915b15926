import test_tabs { css, open_tab, role }
import ../helpers { choose_file, contents, enter, verdict }

with test_tabs

test "a download can be opened again, and has no delay that's only being tried" {
  tab = open_tab("/")
  tab.type("Delay", "60")
  tab.click("Roster")
  tab.click("Download CSV")
  tab.click("Start empty")
  expect tab.is_visible("Nobody is on this roster yet")
  file = tab.downloads()[0]
  expect file.name == "crew-roster-2027-03-01.csv"
  choose_file(tab, file.body)
  expect tab.count(css("tbody tr")) == 9 and verdict(tab, "Amara", 0) == "+0:45 14d duty"
}

test "a file with a mistake changes nothing" {
  tab = open_tab("/")
  choose_file(tab, "Name,Role,2027-03-01\nAda,Captain,0600-2500 4")
  expect tab.has_text(css("dialog .alert"), "Ada, Mon 1 Mar: “2500” isn't a time")
  tab.click("Close")
  expect tab.is_disabled("Undo")
}

test "the sample doesn't pass for a saved roster that can't be read" {
  tab = open_tab("/")
  tab.store(:local, "roster", "\{\"people\": 7}")
  expect tab.has_text(css(".trouble"), "couldn't be read")
}

test "a change that can't be saved is reported" {
  tab = open_tab("/")
  tab.set_storage_full(true)
  enter(tab, "Jonas", 0, "leave")
  expect tab.has_text(css(".trouble"), "couldn't be saved")
  expect contents(tab, "Jonas", 0) == "leave"
}

test "the browser asks before a change that couldn't be saved is lost" {
  tab = open_tab("/")
  tab.set_storage_full(true)
  enter(tab, "Jonas", 0, "leave")
  tab.click("Roster")
  tab.click("Download CSV")
  expect tab.downloads().size == 1 and tab.browser_messages() == []
  tab.reload()
  expect tab.browser_messages() == ["Leave site?"]
}

test "changes that couldn't be saved are saved with the first that can" {
  tab = open_tab("/")
  if each(false, true) { enter(tab, "Hanna", 2, "leave") }
  tab.set_storage_full(true)
  for day in [3, 4] { enter(tab, "Hanna", day, "leave") }
  tab.set_storage_full(false)
  enter(tab, "Hanna", 5, "leave")
  tab.reload()
  expect [3, 4, 5].all(day => contents(tab, "Hanna", day) == "leave")
}

test "the planner's own roster isn't replaced without asking" {
  tab = open_tab("/")
  enter(tab, "Jonas", 0, "leave")
  tab.click("Roster")
  tab.click("Load the sample")
  tab.click("Cancel")
  expect contents(tab, "Jonas", 0) == "leave"
  tab.click("Load the sample")
  tab.click("Replace")
  expect contents(tab, "Jonas", 0) == "off"
  tab.click("Undo")
  expect contents(tab, "Jonas", 0) == "leave"
}
