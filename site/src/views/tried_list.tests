import test_tabs { BrowserTab, css, open_tab }
import ../helpers {
  begin_typing, cell, contents, open_as_file, open_with, remove_person, saved_in, times_on,
  try_delay, verdict,
}
import ../rules/helpers as rows { add_row, cabin_crew, swap_roster, usual_roster, with_typed }
import ../rules/roster { Roster }

with test_tabs

fn listed(tab: BrowserTab) -> List<Text> { tab.texts(css(".harm > :is(.owner, button, .broken)")) }

test "a flight's delay lists the harm to all its crew, and is kept and undone whole" {
  tab = open_with(usual_roster())
  tab.type("Delay", "60")
  expect listed(tab) == []
  tab.type("Delay", "61")
  expect listed(tab) == ["Ben", "Tue 2 Mar · RC7 0700–1500", "Rest before duty: 0:01 short"]
  tab.type("Delay", "150")
  expect listed(tab) == [
    "Cy", "Mon 1 Mar · RC1 0700–2030", "Length of duty: 0:30 over",
    "Ben", "Tue 2 Mar · RC7 0700–1500", "Rest before duty: 2:00 short",
  ]
  expect tab.texts(css(".harm:last-child .offer b")) == ["Flo"]
  expect tab.count(css(".harmed")) == 2 and tab.is_visible("2 breaches from today on")
  expect tab.is_visible("Trying +2:30 for RC1 on Mon 1 Mar.") and saved_in(tab) == usual_roster()

  tab.click("Keep delay")
  expect times_on(tab, 0)
    == ["0800–2030", "0800–2030", "0700–2030", "1800–2300", "0900–1830", "off"]
  expect saved_in(tab) != usual_roster() and tab.count(css(".delay")) == 0
  tab.click("Undo")
  expect saved_in(tab) == usual_roster()
}

test "two delays harm together what neither would alone, and each keeps its own kind" {
  var roster = Roster { limits: [:total(:duty, 7, 31 * 60)] }
  add_row(edit roster, "Ann", "Captain", [0, 1, 5].map(day => (day, Text("0800-1800 6"))))
  tab = open_with(roster)
  tab.type("Delay", "40")
  expect listed(tab) == [] and verdict(tab, "Ann", 1) == "+0:20 7d duty"
  tab.click(cell("Ann", 1))
  tab.click("Air delay")
  tab.type("Delay", "30")
  expect listed(tab) == ["Ann", "Sat 6 Mar · 0800–1800", "Duty in 7 days: 0:10 over"]
  expect tab.texts(css(".flight > :last-child"))[..2] == ["flying 6:00", "flying 6:30"]
  expect tab.texts(css(".delay small")) == ["+0:40 ground for Ann", "+0:30 air for Ann"]
  expect tab.is_visible("Can absorb 0:20 of delay")
  expect tab.texts(css(".peak.is-breach")) == ["0:10 over"]
  expect tab.texts(css(".row-total")) == ["21:10"]

  tab.click("Remove the delay for Ann, Mon 1 Mar · 0800–1800")
  expect listed(tab) == []
    and [contents(tab, "Ann", 0), contents(tab, "Ann", 1)] == ["0800–1800", "0800–1830"]
}

test "a double click removes one delay, though the next one's button moves under it" {
  tab = open_with(swap_roster())
  tab.resize(1440, 900)
  try_delay(tab, "Ann", 0, 10)
  try_delay(tab, "Gus", 0, 20)
  tab.click(cell("Hal", 3))
  button = css(".delay:first-child > button")
  before = tab.bounding_box(button)
  tab.double_click(button)
  expect tab.texts(css(".delay small")) == ["+0:20 ground for Gus"]
  expect tab.bounding_box(button) == before
}

test "the switch changes the selected duty's delay, and any other once it's adjusted" {
  tab = open_with(usual_roster())
  try_delay(tab, "Ed", 0, 20)
  try_delay(tab, "Ann", 0, 30)
  tab.click(cell("Ben", 0))
  tab.click("Air delay")
  tab.click(cell("Ed", 0))
  expect tab.texts(css(".delay b")) == ["+0:30 air", "+0:20 ground"]
  tab.press("+")
  expect tab.texts(css(".delay b")) == ["+0:30 air", "+0:35 air"]
}

test "the delays and their harm show whatever is selected, and are kept or discarded together" {
  tab = open_with(usual_roster())
  try_delay(tab, "Ed", 0, 20)
  try_delay(tab, "Ann", 0, 90)
  tab.click(cell("Flo", 2))
  for _ in 0..2 {
    expect tab.texts(css(".delay small"))
      == ["+1:30 ground for Ann, Ben and Cy", "+0:20 ground for Ed"]
    expect tab.texts(css(".owner")) == ["Ben"]
    tab.press("shift+right")
  }

  expect tab.texts(css(".status-bar p")) == ["Trying 2 delays. 1 duty breaks a limit."]
  if each(false, true) {
    tab.click("Keep delays")
    expect [contents(tab, "Ben", 0), contents(tab, "Ed", 0)] == ["0800–1930", "0900–1850"]
    tab.click("Undo")
  } else {
    tab.click("Discard")
  }

  expect saved_in(tab) == usual_roster() and tab.count(css(".late")) == 0
}

test "the delays and their harm are still listed when another tab removes the selected person" {
  tab = open_as_file(cabin_crew(others: [("Hal", "0900-1700 5 RC3")]))
  try_delay(tab, "Ann", 0, 200)
  tab.click(cell("Hal", 0))
  remove_person(open_tab("/"), "Hal")
  saved = saved_in(tab)
  tab.press("backspace")
  expect tab.count(css("td[aria-selected=true]")) == 0 and saved_in(tab) == saved
  expect tab.texts(css(".delay small")) == ["+3:20 ground for Ann, Ben, Flo and Gus"]
  expect listed(tab) == ["Ann", "Ben", "Flo", "Gus"].flat_map(name => {
    [Text(name), "Mon 1 Mar · RC1 0800–2120", "Length of duty: 0:20 over"]
  })
}

// Everything that the rest of the panel can be showing.
type Selected = delayed_duty | harmed_duty | other_duty | day_off | blank | block | typing | nothing

fn select(tab: BrowserTab, selected: Selected) {
  match selected {
    :delayed_duty => tab.click(cell("Ann", 0))
    :harmed_duty => tab.click(cell("Ben", 1))
    :other_duty | :block | :nothing => tab.click(cell("Hal", 1))
    :day_off => tab.click(cell("Hal", 3))
    :blank => tab.click(cell("Hal", 5))
    :typing => begin_typing(tab, "Hal", 3, "off")
  }

  if selected is :block { tab.press("shift+right") }
  if selected is :nothing { remove_person(open_tab("/"), "Hal") }
}

test "the list of harm reads the same, stays open and hands over alike, whatever is selected" {
  set_time_limit(2m)
  selected = Selected.all[each(0..Selected.all.size)]
  var roster = with_typed(swap_roster(), "Hal", [(5, "")])
  for number in 1..=4 { add_row(edit roster, "Free {number}", "First officer", []) }
  tab = open_with(roster)
  try_delay(tab, "Gus", 0, 10)
  try_delay(tab, "Ann", 0, 90)
  tab.click("Show 1 more offer")
  before = tab.texts(css("#tried"))

  select(tab, selected)
  expect tab.texts(css("#tried")) == before
  expect listed(tab) == ["Ben", "Tue 2 Mar · RC7 0700–1500", "Rest before duty: 0:30 short"]
  expect tab.is_visible("Select a cell to see its details.") == (selected is :nothing)

  (saved, current) = (saved_in(tab), tab.texts(css("tr.current .name button")))
  tab.click(css(".harm [aria-label='Hand over Tue 2 Mar to Free 4']"))
  expect saved_in(tab)
    == with_typed(with_typed(saved, "Ben", [(1, "off")]), "Free 4", [(1, "0700-1500 5 RC7")])
  expect tab.texts(css("tr.current .name button")) == current and tab.count(css(".delay")) == 2
}
