import test_tabs { css, open_tab }
import ../helpers { choose_file, contents, enter, verdict }

with test_tabs

test "a download can be opened again, and has no delay that's only being tried" {
  tab = open_tab("/")
  tab.type("Delay", "60")
  tab.click("Roster")
  tab.click("Download CSV")
  tab.click("Start empty")
  expect tab.is_visible("Nobody is on this roster yet")
  file = tab.downloads()[0]
  expect file.name == "crew-roster-2027-03-01.csv"
  choose_file(tab, file.body)
  expect tab.count(css("tbody tr")) == 9 and verdict(tab, "Amara", 0) == "+0:45 14d duty"
}

test "a file with a mistake changes nothing" {
  tab = open_tab("/")
  choose_file(tab, "Name,Role,2027-03-01\nAda,Captain,0600-2500 4")
  expect tab.has_text(css("dialog .alert"), "Ada, Mon 1 Mar: “2500” isn't a time")
  tab.click("Close")
  expect tab.is_disabled("Undo")
}

test "the planner's own roster isn't replaced without asking" {
  tab = open_tab("/")
  enter(tab, "Jonas", 0, "leave")
  tab.click("Roster")
  tab.click("Load the sample")
  tab.click("Cancel")
  expect contents(tab, "Jonas", 0) == "leave"
  tab.click("Load the sample")
  tab.click("Replace")
  expect contents(tab, "Jonas", 0) == "off"
  tab.click("Undo")
  expect contents(tab, "Jonas", 0) == "leave"
}
