// What's begun for one person stays with them, or is dropped with a notice, when the rows change.
import test_tabs { BrowserTab, css, open_tab, wait }
import ./helpers {
  begin_typing, cell, contents, enter, notices, open_file, open_with, saved_in, times_on,
}
import ./rules/helpers as rows { ben, gus, hal, late_flo, swap_roster }
import ./rules/roster { Person }

with test_tabs

fn with_rows_exchanged(one: Int, other: Int) -> List<Person> {
  var people = swap_roster().people
  people.swap(one - 1, other - 1)
  people
}

fn without_ann() -> List<Person> { swap_roster().people[1..] }

fn remove_person(tab: BrowserTab, name: Str) {
  tab.click("Edit {name}")
  tab.click("Remove")
}

fn add_ivy(tab: BrowserTab) {
  tab.click("Add person")
  tab.type("Name", "Ivy")
  tab.click("Save person")
}

fn delay_just(tab: BrowserTab, name: Str, row: Int, day: Int) {
  tab.click(cell(row, day))
  tab.click("Just {name}")
  tab.type("Delay", "90")
}

test "Ben's delay doesn't become Ann's when Undo exchanges their rows" {
  tab = open_with(swap_roster())
  open_file(tab, with_rows_exchanged(1, 2))
  delay_just(tab, "Ben", 1, 0)
  tab.click("Undo")
  expect times_on(tab, 0)[..2] == ["0800–1800", "0800–1800"] and not tab.is_visible("Keep delay")
  expect notices(tab) is [notice] and notice.contains("The 1:30 delay on RC1")
}

test "nor when a second tab opens a file, even one with the same rows" {
  tab = open_with(swap_roster())
  delay_just(tab, "Ben", ben, 0)
  open_file(open_tab("/"), with_rows_exchanged(each(1, 2), 2))
  expect times_on(tab, 0)[..2] == ["0800–1800", "0800–1800"] and not tab.is_visible("Keep delay")
  expect notices(tab) is [notice] and notice.contains("The 1:30 delay on RC1")
}

test "Flo's typing doesn't replace Gus's duty when a second tab opens a file without Ann" {
  tab = open_with(swap_roster())
  begin_typing(tab, late_flo, 1, "leave")
  open_file(open_tab("/"), without_ann())
  wait(10m)
  tab.click(cell(1, 5))
  expect times_on(tab, 1) == ["0700–1500", "1400–2200", "1300–2100", "1400–2200"]
  expect notices(tab) is [notice] and notice.contains("“leave” for Flo (Tue 2 Mar) was dropped")
}

test "and her Edit person closes, so that it can't remove or rename him" {
  tab = open_with(swap_roster())
  tab.click("Edit Flo")
  open_file(open_tab("/"), without_ann())
  wait(10m)
  expect not tab.is_visible("Edit person")
  expect notices(tab) is [notice] and notice.contains("The edit of Flo was dropped")
}

test "Hal's typing doesn't move to Ivy, who is added after he's removed" {
  (tab, second) = (open_with(swap_roster()), open_tab("/"))
  begin_typing(tab, hal, 1, "leave")
  remove_person(second, "Hal")
  add_ivy(second)
  expect not tab.is_visible(css("#cell-editor"))
  expect notices(tab) is [notice] and notice.contains("“leave” for Hal (Tue 2 Mar) was dropped")
}

test "typing waits while a second tab removes one person and edits another, and Tab stays on its row" {
  (tab, second) = (open_with(swap_roster()), open_tab("/"))
  begin_typing(tab, late_flo, 1, "leave")
  enter(second, gus, 3, "leave")
  remove_person(second, "Ann")
  tab.press(each("enter", "tab"))
  expect times_on(second, 1) == ["0700–1500", "leave", "1300–2100", "1400–2200"]
  expect contents(second, 3, 3) == "leave" and notices(tab) == []
  expect tab.texts(css("tr.current .name button")) == ["Flo"]
}
