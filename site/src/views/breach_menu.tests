import test_tabs { BrowserTab, css, open_tab, role, wait }
import ../helpers {
  add_person, enter, is_current, open_as_file, open_file, open_with, remove_person, saved_in,
  try_delay, verdict,
}
import ../rules/helpers as rows { cabin_crew, swap_roster }

with test_tabs

test "breaches are listed soonest first, and lead to their cells" {
  tab = open_tab("/")
  tab.click("Later week")
  enter(tab, "Jonas", 13, "1305-0235 5")
  tab.click("Today")
  tab.click("2 breaches from today on")
  expect tab.texts(role(:menuitem)) == [
    "Idris Haddad, Thu 4 Mar Rest before duty: 4:40 short",
    "Jonas Lindqvist, Sun 14 Mar Length of duty: 0:30 over",
  ]
  tab.click(css("[role=menuitem]", showing: "Jonas"))
  expect is_current(tab, "Jonas", 13) and tab.is_visible("Breaks a limit")
}

test "with no breach left, the duties that are unknown are still counted" {
  tab = open_tab("/")
  enter(tab, "Idris", 3, "off")

  // Those are all of Mei's.
  expect tab.texts(css(".survey > span")) == ["11 duties unknown", "No known breach from today on"]
}

test "today's breaches are counted, and yesterday's aren't" {
  tab = open_tab("/")
  enter(tab, "Hanna", 0, "0100-1425 5")
  enter(tab, "Callum", -1, "0900-2245 5")
  expect tab.is_visible("2 breaches from today on")
}

test "a duty from last night that's still over its limit today is counted" {
  tab = open_tab("/")
  enter(tab, "Idris", 3, "off")
  for day in [0, 1] { enter(tab, "Hanna", day, "off") }
  enter(tab, "Hanna", -1, "2200-1200 5")
  expect verdict(tab, "Hanna", -1) == "−1:00 length"
  expect tab.is_visible("1 breach from today on")
}

test "the count and the list take in every delay, and count nobody twice" {
  tab = open_tab("/")
  try_delay(tab, "Amara", 0, 46)
  try_delay(tab, "Mei", 0, 151)
  expect tab.texts(css(".doubts")) == ["10 duties unknown"]
  tab.click("3 breaches from today on")
  expect tab.texts(css("[role=menuitem] b"))
    == ["Mei Tanaka, Tue 2 Mar", "Idris Haddad, Thu 4 Mar", "Amara Okafor, Wed 10 Mar"]
}

// Opens the list to read a part of each breach, and closes it again.
fn listed(tab: BrowserTab, part: Str) -> List<Text> {
  tab.click(css("button.breaches"))
  texts = tab.texts(css("[role=menuitem] {part}"))
  tab.press("escape")
  texts
}

fn names_listed(tab: BrowserTab) -> Text { listed(tab, "b").map(text => text.cut(',').0).join(" ") }

test "a day's breaches leave the list within a minute of midnight, with no reload" {
  tab = open_with(swap_roster())
  enter(tab, "Ann", 0, "0800-2130 6 RC1")
  enter(tab, "Hal", 1, "0800-2130 4 RC8")
  saved = saved_in(tab)
  expect listed(tab, "small") == List.filled(2, Text("Length of duty: 0:30 over"))

  // The test's clock starts just after 09:00.
  wait(14h + 59m)
  expect names_listed(tab) == "Ann Hal"
  wait(2m)
  expect names_listed(tab) == "Hal" and saved_in(tab) == saved
}

test "a crew's breaches are listed by row, each time that its file is opened" {
  set_time_limit(2m)
  tab = open_as_file(cabin_crew())
  for _ in 0..3 {
    try_delay(tab, "Ann", 0, 200)
    expect names_listed(tab) == "Ann Ben Flo Gus Hal"
    expect listed(tab, "small") == List.filled(5, Text("Length of duty: 0:20 over"))
    tab.click("Keep delay")
    tab.reload()
    expect names_listed(tab) == "Ann Ben Flo Gus Hal"
    open_file(tab, cabin_crew().people)
  }

  open_file(tab, cabin_crew().people.reversed())
  try_delay(tab, "Hal", 0, 200)
  expect names_listed(tab) == "Hal Gus Flo Ben Ann"
}

test "the breaches of those who are delayed are listed by row among the others" {
  tab = open_as_file(cabin_crew(others: [("Ben", "0800-2130 6 RC2"), ("Gus", "0800-2130 6 RC2")]))
  expect names_listed(tab) == "Ben Gus"
  expect listed(tab, "small") == List.filled(2, Text("Length of duty: 0:30 over"))
  try_delay(tab, "Ann", 0, 200)
  expect names_listed(tab) == "Ann Ben Flo Gus Hal"
}

test "among breaches, an earlier report comes before a higher row" {
  tab = open_as_file(cabin_crew(others: [("Hal", "0700-2030 6 RC3")]))
  try_delay(tab, "Ann", 0, 200)
  expect names_listed(tab) == "Hal Ann Ben Flo Gus"
}

test "people who are added, or brought back by Undo, are listed by row" {
  tab = open_as_file(cabin_crew())
  for name in ["Ivy", "Jo", "Kit"] { add_person(tab, name) }
  for name in ["Ivy", "Jo", "Kit"] { enter(tab, name, 0, "0800-2130 6") }
  expect names_listed(tab) == "Ivy Jo Kit"
  remove_person(tab, "Ivy")
  tab.click("Undo")
  try_delay(tab, "Ann", 0, 200)
  expect names_listed(tab) == "Ann Ben Flo Gus Hal Ivy Jo Kit"
}

test "Amara is listed before Sofia, each time that the sample is loaded" {
  set_time_limit(2m)
  tab = open_as_file(cabin_crew())
  for _ in 0..4 {
    tab.click("Roster")
    tab.click("Load the sample")
    tab.click("Replace")
    try_delay(tab, "Amara", 0, 200)
    expect listed(tab, "b") == [
      "Amara Okafor, Mon 1 Mar", "Sofia Marchetti, Mon 1 Mar", "Amara Okafor, Tue 2 Mar",
      "Sofia Marchetti, Tue 2 Mar", "Idris Haddad, Thu 4 Mar", "Amara Okafor, Wed 10 Mar",
    ]
  }
}
