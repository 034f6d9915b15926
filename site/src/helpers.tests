// Helpers for the page's tests. The rosters that they open are in rules/helpers.tests.
import json
import test_tabs { BrowserTab, css, open_blank_tab }
import ./rules/helpers as rows { day_zero }
import ./rules/roster { Person, Roster }
import ./rules/sheet { write_sheet }

// A cell, by its person's row, which counts from 1, and its days after today.
pub fn cell(person: Int, day: Int, part: Str = "") -> Text {
  css("#grid tr:nth-child({person}) > td[id$='-{day_zero + day}'] {part}")
}

// What a cell says about its duty, such as "+0:45 14d duty".
pub fn verdict(tab: BrowserTab, person: Int, day: Int) -> Text {
  tab.texts(cell(person, day, part: ":is(.figure, .tag)")).join(" ")
}

pub fn is_current(tab: BrowserTab, person: Int, day: Int) -> Bool {
  tab.attribute(css("#grid"), "aria-activedescendant") == tab.attribute(cell(person, day), "id")
}

pub fn enter(tab: BrowserTab, person: Int, day: Int, text: Str) {
  begin_typing(tab, person, day, text)
  tab.press("enter")
}

// Leaves the text waiting in the cell's editor.
pub fn begin_typing(tab: BrowserTab, person: Int, day: Int, text: Str) {
  tab.double_click(cell(person, day))
  tab.type("Cell", text)
}

// Types wherever the focus is.
pub fn press_keys(tab: BrowserTab, text: Str) {
  for key in text.chars {
    tab.press(if key == ' ' { "space" } else { "{key}" })
  }
}

// A cell's times, or else "off", "leave" or "unknown".
pub fn contents(tab: BrowserTab, person: Int, day: Int) -> Text {
  tab.texts(cell(person, day, part: ":is(.times, .off, .leave, .blank .sr-only)")).join(" ")
}

// The contents of a day's cells, from the top row down.
pub fn times_on(tab: BrowserTab, day: Int) -> List<Text> {
  List.filled_by(tab.count(css("tbody tr")), row => contents(tab, row + 1, day))
}

pub fn saved_in(tab: BrowserTab) -> Roster {
  json.decode<Roster>(tab.stored(:local, "roster") else "")
}

pub fn try_delay(tab: BrowserTab, person: Int, day: Int, minutes: Int) {
  tab.click(cell(person, day))
  tab.type("Delay", "{minutes}")
}

pub fn open_with(roster: Roster) -> BrowserTab {
  tab = open_blank_tab()
  tab.store(:local, "roster", json.encode(roster))
  tab.visit("/")
  tab
}

// The page opens the file at once, unless it has a mistake or would replace the planner's own work.
pub fn choose_file(tab: BrowserTab, csv: [u8]) {
  tab.add_file("crew.csv", "text/csv", csv)
  tab.click("Roster")
  tab.type(css("input[type=file]"), "crew.csv")
}

// Replaces everyone on a saved roster, from a CSV file.
pub fn open_file(tab: BrowserTab, people: [Person]) {
  choose_file(tab, write_sheet(people, []))
  tab.click("Replace")
}

// Unlike `open_with`, this has the page give everyone an id of its own.
pub fn open_as_file(roster: Roster) -> BrowserTab {
  tab = open_with(roster)
  open_file(tab, roster.people)
  tab
}

pub fn add_person(tab: BrowserTab, name: Str) {
  tab.click("Add person")
  tab.type("Name", name)
  tab.click("Save person")
}

pub fn remove_person(tab: BrowserTab, name: Str) {
  tab.click("Edit {name}")
  tab.click("Remove")
}

// The notices that something was dropped.
pub fn notices(tab: BrowserTab) -> List<Text> {
  tab.texts(css(".toast")).filter(text => text.contains("dropped"))
}
