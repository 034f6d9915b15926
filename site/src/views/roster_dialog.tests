import test_tabs { css, open_tab }
import ../helpers {
  choose_file, contents, enter, open_file, open_with, row_names, saved_in, verdict,
}
import ../rules/helpers as rows { add_row, swap_roster }
import ../rules/roster { Person, Roster }

with test_tabs

test "a download can be opened again, and has no delay that's only being tried" {
  tab = open_tab("/")
  tab.type("Delay", "60")
  tab.click("Roster")
  tab.click("Download CSV")
  tab.click("Start empty")
  expect tab.is_visible("Nobody is on this roster yet")
  file = tab.downloads()[0]
  expect file.name == "crew-roster-2027-03-01.csv"
  choose_file(tab, file.body)
  expect tab.count(css("tbody tr")) == 9 and verdict(tab, "Amara", 0) == "+0:45 14d duty"
}

test "a file with a mistake changes nothing" {
  tab = open_tab("/")
  choose_file(tab, "Name,Role,2027-03-01\nAda,Captain,0600-2500 4")
  expect tab.has_text(css("dialog .alert"), "Ada, Mon 1 Mar: “2500” isn't a time")
  tab.click("Close")
  expect tab.is_disabled("Undo")
}

test "a file that isn't UTF-8 changes nothing, and the dialog says how to save it" {
  tab = open_with(swap_roster())

  // In Latin-1, the á of Tomás is one byte.
  choose_file(tab, concat(["Name,Role\nTom", [u8(0xe1)], "s,Captain"]))
  expect tab.texts(css("dialog .alert"))
    == ["That file isn't UTF-8 text. In a spreadsheet, save it as CSV UTF-8."]
  expect saved_in(tab) == swap_roster()
}

test "two rows of a file with the same name and role are two people" {
  var roster = Roster {}
  add_row(edit roster, "Ben", "First officer", [(0, "0800-1800 6 RC1")])
  add_row(edit roster, "Twin", "First officer", [(1, "0100-0900 5 RC7")])
  tab = open_with(swap_roster())
  open_file(tab, roster.people.map(person => Person { ..person, name: "Ben" }))
  expect row_names(tab) == ["Ben", "Ben"] and tab.texts(css("#grid .figure")) == ["+3:00", "+5:00"]
  expect tab.is_visible("No known breach from today on")
}

test "the planner's own roster isn't replaced without asking" {
  tab = open_tab("/")
  enter(tab, "Jonas", 0, "leave")
  tab.click("Roster")
  tab.click("Load the sample")
  tab.click("Cancel")
  expect contents(tab, "Jonas", 0) == "leave"
  tab.click("Load the sample")
  tab.click("Replace")
  expect contents(tab, "Jonas", 0) == "off"
  tab.click("Undo")
  expect contents(tab, "Jonas", 0) == "leave"
}
