// The page's lists go by the rows, whatever ids their people have.
import random
import test_tabs { BrowserTab, css }
import ./helpers { cell, open_file, open_with, row_names, try_delay }
import ./rules/helpers as rows { add_row, cabin_crew, swap_roster, with_typed }
import ./rules/roster { Roster }
import ./rules/sample { usual_limits }

with test_tabs

// There are few of these, so that reports often tie. A delay of 200 minutes makes any too long.
table Today | text: Str         | report: Int | is_too_long: Bool {
  usual     | "0800-1800 6 RC1" | 8           | false
  long      | "0800-2130 6 RC2" | 8           | true
  early     | "0700-2030 6 RC3" | 7           | true
}

data Row { id: Int, today: Today, is_delayed: Bool }

fn draw_rows(seed: Int) -> List<Row> {
  var rng = random.new(seed), drawn = List<Row>()
  for _ in 0..5 {
    today = Today.all[rng.below(Today.all.size)]
    drawn.push(Row { id: rng.below(1 << 40), today, is_delayed: rng.chance(0.5) })
  }

  drawn
}

fn row_name(row: Int) -> Text { "Row{row + 1}" }

// Three more people are off today, so that they tie for every offer. Ids count from 1.
fn roster_of(drawn: [Row]) -> Roster {
  var roster = Roster { limits: usual_limits }
  for row in 0..drawn.size + 3 {
    add_row(edit roster, row_name(row), "Cabin", [(0, drawn.get(row)?.today.text else "off")])
  }

  roster
}

fn with_drawn_ids(drawn: [Row]) -> Roster {
  var roster = roster_of(drawn)
  for row in 0..roster.people.size {
    roster.people[row].id = drawn[row % drawn.size].id * roster.people.size + row
  }

  roster
}

// Returns the text of the panel and of the bar, with the list of breaches open.
fn try_each_delay(tab: BrowserTab, drawn: [Row]) -> List<Text> {
  for row, it in drawn {
    if not it.is_delayed { continue }
    tab.click(cell(row_name(row), 0, part: ".times"))
    if drawn.count(other => other.today == it.today) > 1 { tab.click("Just {row_name(row)}") }
    tab.type("Delay", "200")
  }

  if tab.is_visible(css("button.breaches")) { tab.click(css("button.breaches")) }
  tab.texts(css(".inspector, .status-bar, [role=menuitem]"))
}

fn by_report_and_row(drawn: [Row], is_listed: fn(Row) -> Bool) -> List<Text> {
  var names = List<Text>()
  for report in 7..=8 {
    for row, it in drawn {
      if it.today.report == report and is_listed(it) { names.push(row_name(row)) }
    }
  }

  names
}

test "every list is the same whatever the ids, and ties go by row" {
  set_time_limit(3m)
  drawn = draw_rows(each(0..16))
  tab = open_with(with_drawn_ids(drawn))
  shown = try_each_delay(tab, drawn)
  delayed = by_report_and_row(drawn, it => it.is_delayed)
  expect tab.texts(css("[role=menuitem] b")).map(text => Text(text.cut(',').0))
    == by_report_and_row(drawn, it => it.is_delayed or it.today.is_too_long)
  expect tab.texts(css(".owner")) == delayed
  expect tab.texts(css(".delay small")) == delayed.map(name => "+3:20 ground for {name}")
  tab.close()
  expect try_each_delay(open_with(roster_of(drawn)), drawn) == shown
}

// Ann, Flo and Hal are on RC1, and Ben and Gus report for RC2 at the same minute.
fn two_crews() -> Roster {
  cabin_crew(others: [("Ben", "0800-1800 6 RC2"), ("Gus", "0800-1800 6 RC2")])
}

test "Ann's crew's delay is listed before Ben's, even if it was tried from Hal's cell" {
  tab = open_with(two_crews())
  for name in ["Ben", "Hal"] { try_delay(tab, name, 0, 10) }
  expect tab.texts(css(".delay small"))
    == ["+0:10 ground for Ann, Flo and Hal", "+0:10 ground for Ben and Gus"]
}

test "the panel's lists are the same from any of each crew's cells, whichever is tried first" {
  set_time_limit(2m)
  var chosen = [each("Ann", "Flo", "Hal"), each("Ben", "Gus")]
  if each(false, true) { chosen.reverse() }
  tab = open_with(two_crews())
  for name in chosen { try_delay(tab, name, 0, 200) }
  expect tab.texts(css(".delay small"))
    == ["+3:20 ground for Ann, Flo and Hal", "+3:20 ground for Ben and Gus"]
  expect tab.texts(css(".owner")) == ["Ann", "Ben", "Flo", "Gus", "Hal"]
}

test "delays that report together are listed by row, after a file is opened too" {
  tab = open_with(swap_roster())
  var roster = swap_roster()
  for row, name in row_names(tab) {
    roster = with_typed(roster, name, [(3, "0900-1700 5 RC{row + 1}")])
  }

  open_file(tab, roster.people)
  for name in ["Flo", "Hal", "Ann", "Gus", "Ben"] { try_delay(tab, name, 3, 10) }
  expect tab.texts(css(".delay small")).map(text => text.cut_last(' ').1 else "")
    == ["Ann", "Ben", "Flo", "Gus", "Hal"]
}
