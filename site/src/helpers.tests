// Helpers for the page's tests. The rosters that they open are in rules/helpers.tests.
import json
import test_tabs { BrowserTab, css, open_blank_tab }
import ./rules/helpers as rows { day_zero }
import ./rules/roster { Person, Roster }
import ./rules/sheet { write_sheet }

// A cell, by its person's whole name or first name, and its days after today.
pub fn cell(name: Str, day: Int, part: Str = "") -> Text {
  button = ":is([aria-label='Edit {name}'], [aria-label^='Edit {name} '])"
  css("#grid th:has(> {button}) ~ td[id$='-{day_zero + day}'] {part}")
}

// Everyone's name, from the top row down.
pub fn row_names(tab: BrowserTab) -> List<Text> { tab.texts(css("#grid .name button")) }

// What a cell says about its duty, such as "+0:45 14d duty".
pub fn verdict(tab: BrowserTab, name: Str, day: Int) -> Text {
  tab.texts(cell(name, day, part: ":is(.figure, .tag)")).join(" ")
}

pub fn is_current(tab: BrowserTab, name: Str, day: Int) -> Bool {
  tab.attribute(css("#grid"), "aria-activedescendant") == tab.attribute(cell(name, day), "id")
}

pub fn enter(tab: BrowserTab, name: Str, day: Int, text: Str) {
  begin_typing(tab, name, day, text)
  tab.press("enter")
}

// Leaves the text waiting in the cell's editor.
pub fn begin_typing(tab: BrowserTab, name: Str, day: Int, text: Str) {
  tab.double_click(cell(name, day))
  tab.type("Cell", text)
}

// Types wherever the focus is.
pub fn press_keys(tab: BrowserTab, text: Str) {
  for key in text.chars {
    tab.press(if key == ' ' { "space" } else { "{key}" })
  }
}

// A cell's times, or else "off", "leave" or "unknown".
pub fn contents(tab: BrowserTab, name: Str, day: Int) -> Text {
  tab.texts(cell(name, day, part: ":is(.times, .off, .leave, .blank .sr-only)")).join(" ")
}

// The contents of a day's cells, from the top row down.
pub fn times_on(tab: BrowserTab, day: Int) -> List<Text> {
  row_names(tab).map(name => contents(tab, name, day))
}

pub fn saved_in(tab: BrowserTab) -> Roster {
  json.decode<Roster>(tab.stored(:local, "roster") else "")
}

pub fn try_delay(tab: BrowserTab, name: Str, day: Int, minutes: Int) {
  tab.click(cell(name, day))
  tab.type("Delay", "{minutes}")
}

pub fn open_with(roster: Roster) -> BrowserTab {
  tab = open_blank_tab()
  tab.store(:local, "roster", json.encode(roster))
  tab.visit("/")
  tab
}

// The page opens the file at once, unless it has a mistake or would replace the planner's own work.
pub fn choose_file(tab: BrowserTab, csv: [u8]) {
  tab.add_file("crew.csv", "text/csv", csv)
  tab.click("Roster")
  tab.type(css("input[type=file]"), "crew.csv")
}

// Replaces everyone on a saved roster, from a CSV file.
pub fn open_file(tab: BrowserTab, people: [Person]) {
  choose_file(tab, write_sheet(people, []))
  tab.click("Replace")
}

// Unlike `open_with`, this has the page give everyone an id of its own.
pub fn open_as_file(roster: Roster) -> BrowserTab {
  tab = open_with(roster)
  open_file(tab, roster.people)
  tab
}

pub fn add_person(tab: BrowserTab, name: Str) {
  tab.click("Add person")
  tab.type("Name", name)
  tab.click("Save person")
}

pub fn remove_person(tab: BrowserTab, name: Str) {
  tab.click("Edit {name}")
  tab.click("Remove")
}

// The notices that something was dropped.
pub fn notices(tab: BrowserTab) -> List<Text> {
  tab.texts(css(".toast")).filter(text => text.contains("dropped"))
}
