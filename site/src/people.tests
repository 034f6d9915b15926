// What's begun for one person stays with them, or is dropped with a notice, when the rows change.
import json
import test_tabs { BrowserTab, css, open_tab, wait }
import ./helpers {
  add_person, begin_typing, cell, contents, enter, notices, open_file, open_with, press_keys,
  remove_person, saved_in, times_on,
}
import ./rules/helpers as rows { swap_roster, with_typed }
import ./rules/roster { Person, Roster }

with test_tabs

fn with_rows_exchanged(one: Str, other: Str) -> List<Person> {
  var people = swap_roster().people
  [some(first), some(second)] = [one, other].map(name => people.find_where(it => it.name == name))
    else panic("both are on the roster")
  people.swap(first, second)
  people
}

fn without_ann() -> List<Person> { swap_roster().people[1..] }

fn delay_just(tab: BrowserTab, name: Str) {
  tab.click(cell(name, 0))
  tab.click("Just {name}")
  tab.type("Delay", "90")
}

test "Ben's delay doesn't become Ann's when Undo exchanges their rows" {
  tab = open_with(swap_roster())
  open_file(tab, with_rows_exchanged("Ann", "Ben"))
  delay_just(tab, "Ben")
  tab.click("Undo")
  expect times_on(tab, 0)[..2] == ["0800–1800", "0800–1800"] and not tab.is_visible("Keep delay")
  expect notices(tab) is [notice] and notice.contains("The 1:30 delay on RC1")
}

test "Ben's delay is dropped when a second tab opens a file, even one with the same rows" {
  tab = open_with(swap_roster())
  delay_just(tab, "Ben")
  open_file(open_tab("/"), with_rows_exchanged(each("Ann", "Ben"), "Ben"))
  expect times_on(tab, 0)[..2] == ["0800–1800", "0800–1800"] and not tab.is_visible("Keep delay")
  expect notices(tab) is [notice] and notice.contains("The 1:30 delay on RC1")
}

test "Flo's typing doesn't replace Gus's duty when a second tab opens a file without Ann" {
  tab = open_with(swap_roster())
  begin_typing(tab, "Flo", 1, "leave")
  open_file(open_tab("/"), without_ann())
  wait(10m)
  tab.click(cell("Ben", 5))
  expect times_on(tab, 1) == ["0700–1500", "1400–2200", "1300–2100", "1400–2200"]
  expect notices(tab) is [notice] and notice.contains("“leave” for Flo (Tue 2 Mar) was dropped")
}

test "Flo's Edit person closes when a second tab opens a file, so it can't remove or rename Gus" {
  tab = open_with(swap_roster())
  tab.click("Edit Flo")
  open_file(open_tab("/"), without_ann())
  wait(10m)
  expect not tab.is_visible("Edit person")
  expect notices(tab) is [notice] and notice.contains("The edit of Flo was dropped")
}

test "Hal's typing doesn't move to Ivy, who is added after he's removed" {
  (tab, second) = (open_with(swap_roster()), open_tab("/"))
  begin_typing(tab, "Hal", 1, "leave")
  remove_person(second, "Hal")
  add_person(second, "Ivy")
  expect not tab.is_visible(css("#cell-editor"))
  expect notices(tab) is [notice] and notice.contains("“leave” for Hal (Tue 2 Mar) was dropped")
}

test "typing waits while a second tab removes one person and edits another, and Tab stays on its row" {
  (tab, second) = (open_with(swap_roster()), open_tab("/"))
  begin_typing(tab, "Flo", 1, "leave")
  enter(second, "Gus", 3, "leave")
  remove_person(second, "Ann")
  tab.press(each("enter", "tab"))
  expect times_on(second, 1) == ["0700–1500", "leave", "1300–2100", "1400–2200"]
  expect contents(second, "Gus", 3) == "leave" and notices(tab) == []
  expect tab.texts(css("tr.current .name button")) == ["Flo"]
}

test "when another tab removes the selected person, nothing is selected until an arrow is pressed" {
  tab = open_with(swap_roster())
  tab.click(cell("Flo", 1))
  remove_person(open_tab("/"), "Flo")
  tab.press("backspace")
  expect tab.is_visible("Select a cell to see its details.")
    and contents(tab, "Gus", 1) == "1300–2100"
  tab.press("down")
  expect tab.texts(css("tr.current .name button")) == ["Gus"]
}

test "a block never takes in someone who comes back between its rows" {
  (tab, second) = (open_with(swap_roster()), open_tab("/"))
  remove_person(second, "Flo")
  tab.click(cell("Ben", 1))
  tab.press("shift+down")
  second.click("Undo")
  tab.press("delete")
  expect times_on(tab, 1) == ["off", "0700–1500", "1400–2200", "unknown", "1400–2200"]
}

// Everything that can be begun for one person, and finished later.
type Work = cell | block | typing | minutes | delay | new_name | removal

// Every way in which the rows can change.
type Upheaval =
  | edit_of_another
  | removal_above
  | return_above
  | removal
  | successor
  | successor_by_undo
  | file
  | file_undone
  | file_redone
  | sample
  | nobody

const hals_duty = "1400-2200 4 RC8"

// Leaves Hal on the last row.
fn prepare(tab: BrowserTab, upheaval: Upheaval) {
  match upheaval {
    :return_above => remove_person(tab, "Gus")
    :successor_by_undo => {
      remove_person(tab, "Hal")
      add_person(tab, "Hal")
      enter(tab, "Hal", 1, hals_duty)
    }
    :file_undone => {
      open_file(tab, with_rows_exchanged("Flo", "Hal"))
      open_file(tab, swap_roster().people)
    }
    :file_redone => {
      open_file(tab, with_rows_exchanged("Flo", "Hal"))
      tab.click("Undo")
    }
    else => {}
  }
}

// Whoever takes Hal's place has his duty if they can, so that nothing is dropped just by luck.
fn cause(tab: BrowserTab, upheaval: Upheaval) {
  match upheaval {
    :edit_of_another => enter(tab, "Gus", 3, "leave")
    :removal_above => remove_person(tab, "Ann")
    :removal => remove_person(tab, "Hal")
    :successor | :successor_by_undo => {
      if upheaval is :successor {
        remove_person(tab, "Hal")
      } else {
        for _ in 0..2 { tab.press("ctrl+z") }
      }

      add_person(tab, "Ivy")
      enter(tab, "Ivy", 1, hals_duty)
    }
    :file => open_file(tab, with_rows_exchanged("Flo", "Hal"))
    :return_above | :file_undone => tab.click("Undo")
    :file_redone => tab.click("Redo")
    :sample | :nobody => {
      tab.click("Roster")
      tab.click(if upheaval is :sample { "Load the sample" } else { "Start empty" })
      tab.click("Replace")
    }
  }
}

fn begin(tab: BrowserTab, work: Work) {
  tab.click(cell("Hal", 1, part: ".times"))
  match work {
    :cell => {}
    :block => tab.press("shift+right")
    :typing => press_keys(tab, "l")
    :minutes | :delay => {
      tab.click("Just Hal")
      tab.type(if work is :delay { "Delay" } else { "Delay in minutes" }, "90")
    }
    :new_name | :removal => {
      tab.click("Edit Hal")
      tab.type("Name", "Hal Lee")
    }
  }
}

// The planner goes on as if nothing had happened, as far as the page lets her.
fn finish(tab: BrowserTab, work: Work) {
  if work is :cell | :block { tab.press("l") }
  if work is :cell | :typing | :minutes { tab.press("enter") }
  button = match work {
    :minutes | :delay => "Keep delay"
    :new_name => "Save person"
    :removal => "Remove"
    else => return
  }

  if tab.is_visible(button) { tab.click(button) }
}

fn with_work_done(roster: Roster, work: Work) -> Roster {
  var done = roster
  row = done.people.find_where(person => person.name == "Hal") else panic("Hal is still there")
  match work {
    :cell | :typing => done = with_typed(done, "Hal", [(1, "leave")])
    :block => done = with_typed(done, "Hal", [(1, "leave"), (2, "leave")])
    :minutes | :delay => done = with_typed(done, "Hal", [(1, "1400-2330 4 RC8")])
    :new_name => done.people[row].name = "Hal Lee"
    :removal => _ = done.people.remove(row)
  }

  done
}

test "however the rows change, what was begun for Hal reaches him, or nobody and with a notice" {
  set_time_limit(5m)
  (upheaval, is_heard) = (Upheaval.all[each(0..Upheaval.all.size)], each(true, false))
  other = open_tab("/", browser: "other")
  other.store(:local, "roster", json.encode(swap_roster()))
  prepare(other, upheaval)
  before = saved_in(other)
  cause(other, upheaval)
  after = saved_in(other)
  other.close()

  for work in Work.all {
    tab = open_with(before)
    begin(tab, work)
    tab.store(:local, "roster", json.encode(after), is_heard: is_heard)
    finish(tab, work)
    if upheaval is :edit_of_another | :removal_above | :return_above {
      expect saved_in(tab) == with_work_done(after, work) and notices(tab) == []
    } else {
      expect saved_in(tab) == after

      // If the page has heard, a cell is no longer selected, and the keys type nothing.
      if not (is_heard and work is :cell | :block) {
        expect tab.count(css(".toast[data-kind=warning]")) == 1
      }
    }

    tab.close()
  }
}
