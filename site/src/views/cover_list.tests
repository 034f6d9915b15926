import test_tabs { css, open_tab }
import ../helpers {
  add_crew, cell, contents, enter, open_with, saved_in, times_on, try_delay, verdict,
}
import ../rules/helpers as rows { ann, ben, cy, ed, flo, usual_roster, with_typed }
import ../rules/roster { Roster }
import ../rules/sample { usual_limits }

with test_tabs

test "a harmed duty lists who could take it, and why the others couldn't" {
  tab = open_tab("/")
  tab.type("Delay", "60")

  // Callum has 11:20 between this release and his next report. Jonas has the day before and after
  // free, so only the duty's length limits him.
  expect tab.texts(css(".harm .offer > span")) == ["Jonas Lindqvist could absorb +1:05 (length)"]
  tab.click(css(".harm summary"))
  expect tab.texts(css(".harm .refusal")) == [
    "Priya Raman Already on duty",
    "Tomás Herrera On leave",
    "Mei Tanaka Duty in 14 days: unknown on Wed 10 Mar",
    "Callum Reid Rest before duty: 0:40 short on Thu 11 Mar",
  ]
}

test "handing over the harmed duty clears the breach, and the trial goes on" {
  tab = open_tab("/")
  tab.type("Delay", "60")
  tab.click("Hand over Wed 10 Mar to Jonas Lindqvist")
  expect [contents(tab, 1, 9), contents(tab, 2, 9)] == ["off", "0640–1835"]
  expect verdict(tab, 2, 9) == "+1:05 length"
  expect tab.has_text(css(".status-bar"), "+1:00 for RC204 on Mon 1 Mar. No duty is put over")
  tab.click("Undo")
  expect contents(tab, 2, 9) == "off" and verdict(tab, 1, 9) == "−0:15 14d duty"
}

test "a delayed duty is handed over with its delay" {
  tab = open_tab("/")
  tab.type("Delay", "30")
  tab.click("Hand over Mon 1 Mar to Jonas Lindqvist")
  expect [contents(tab, 1, 0), contents(tab, 2, 0)] == ["off", "0815–1835"]
  expect not tab.is_visible("Keep delay")
}

test "a colleague isn't offered once a much later duty of theirs would break a limit" {
  tab = open_tab("/")
  enter(tab, 2, 11, "0700-2001 5")
  tab.click(cell(1, 0))
  expect tab.is_visible("Nobody can take it.")
  enter(tab, 2, 11, "0700-1900 5")
  tab.click(cell(1, 0))
  expect tab.texts(css(".offer b")) == ["Jonas Lindqvist"]
}

test "a double click hands over one duty, though another button moves under it" {
  tab = open_tab("/")
  tab.type("Delay", "140")
  tab.double_click("Hand over Wed 10 Mar to Jonas Lindqvist")
  tab.click("Undo")
  expect tab.is_disabled("Undo")
}

test "every list of offers says whose next week isn't planned, and puts them last" {
  var roster = Roster { limits: usual_limits }
  add_crew(edit roster, "Ann", day => if day == 0 { "1400-2300 5" } else { "off" })
  add_crew(edit roster, "Ben", day => if day >= 1 { "" } else { "off" })
  add_crew(edit roster, "Cy", day => if day >= 7 { "" } else { "off" })
  add_crew(edit roster, "Di", day => {
    if day == 1 { "1200-2000 5" } else if day >= 8 { "" } else { "off" }
  })

  tab = open_with(roster)
  offers: List<Text> = [
    "Di could absorb +1:00 (rest)",
    "Ben could absorb +4:00 (length) Tue 2 Mar isn't planned yet",
    "Cy could absorb +4:00 (length) Mon 8 Mar isn't planned yet",
  ]
  expect tab.texts(css(".offer > span")) == offers

  // A delay the evening before leaves Ann too little rest, so the same duty is listed as harmed.
  enter(tab, 1, -1, "1600-2300 5")
  tab.type("Delay", "200")
  expect tab.texts(css(".harm .offer > span")) == offers
}

test "a colleague's own delay counts, and handing them a harmed duty saves no delay" {
  roster = with_typed(usual_roster(), flo, [(0, "0900-1830 6 RC11")])
  tab = open_with(roster)
  try_delay(tab, ann, 0, 90)
  try_delay(tab, ed, 0, 31)
  expect tab.texts(css(".harm .nobody")) == ["Nobody can take it."]
  tab.type("Delay", "30")
  expect tab.texts(css(".harm .offer b")) == ["Flo"]
  tab.click("Hand over Tue 2 Mar to Flo")
  expect tab.texts(css(".delay b")) == ["+1:30 ground", "+0:30 ground"]
  tab.click("Discard")
  expect times_on(tab, 0)
    == ["0800–1800", "0800–1800", "0700–1800", "1800–2300", "0900–1830", "0900–1830"]
  expect saved_in(tab)
    == with_typed(with_typed(roster, ben, [(1, "off")]), flo, [(1, "0700-1500 5 RC7")])
}

test "an offer's slack counts the colleague's own delay" {
  var roster = with_typed(usual_roster(), flo, [(0, "0900-1830 6 RC11")])
  roster.limits = [:total(:duty, 7, 20 * 60)]
  tab = open_with(roster)
  try_delay(tab, ed, 0, 20)
  tab.click(cell(ben, 1))
  expect tab.texts(css(".offer > span")) == ["Flo could absorb +2:10 (7d duty)"]
}

test "handing over a delayed duty saves that delay for its whole crew, and no other" {
  tab = open_with(usual_roster())
  try_delay(tab, ed, 0, 20)
  try_delay(tab, ann, 0, 90)
  tab.click(cell(ben, 0))
  tab.click("Hand over Mon 1 Mar to Flo")
  var expected = usual_roster()
  cells: List<(Int, Text)> = [
    (ann, "0800-1930 6 RC1"),
    (ben, "off"),
    (cy, "0700-1930 6 RC1"),
    (flo, "0800-1930 6 rc 1"),
  ]
  for (id, text) in cells { expected = with_typed(expected, id, [(0, text)]) }
  expect saved_in(tab) == expected and contents(tab, ed, 0) == "0900–1850"
  tab.click("Undo")
  expect saved_in(tab) == usual_roster()
    and tab.texts(css(".delay small")) == ["+0:20 ground for Ed"]
}
