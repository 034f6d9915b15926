import test_tabs { css, open_tab }
import ../helpers { add_crew, cell, contents, enter, open_with, verdict }
import ../rules/roster { Roster }
import ../rules/sample { usual_limits }

with test_tabs

test "a harmed duty lists who could take it, and why the others couldn't" {
  tab = open_tab("/")
  tab.type("Delay", "60")

  // Callum has 11:20 between this release and his next report. Jonas has the day before and after
  // free, so only the duty's length limits him.
  expect tab.texts(css(".harm .offer > span")) == ["Jonas Lindqvist could absorb +1:05 (length)"]
  tab.click(css(".harm summary"))
  expect tab.texts(css(".harm .refusal")) == [
    "Priya Raman Already on duty",
    "Tomás Herrera On leave",
    "Mei Tanaka Duty in 14 days: unknown on Wed 10 Mar",
    "Callum Reid Rest before duty: 0:40 short on Thu 11 Mar",
  ]
}

test "handing over the harmed duty clears the breach, and the trial goes on" {
  tab = open_tab("/")
  tab.type("Delay", "60")
  tab.click("Hand over Wed 10 Mar to Jonas Lindqvist")
  expect [contents(tab, 1, 9), contents(tab, 2, 9)] == ["off", "0640–1835"]
  expect verdict(tab, 2, 9) == "+1:05 length"
  expect tab.has_text(
    css(".status-bar"),
    "+1:00 for Amara Okafor on Mon 1 Mar. No duty is put over",
  )
  tab.click("Undo")
  expect contents(tab, 2, 9) == "off" and verdict(tab, 1, 9) == "−0:15 14d duty"
}

test "a delayed duty is handed over with its delay" {
  tab = open_tab("/")
  tab.type("Delay", "30")
  tab.click("Hand over Mon 1 Mar to Jonas Lindqvist")
  expect [contents(tab, 1, 0), contents(tab, 2, 0)] == ["off", "0815–1835"]
  expect not tab.is_visible("Keep delay")
}

test "a colleague isn't offered once a much later duty of theirs would break a limit" {
  tab = open_tab("/")
  enter(tab, 2, 11, "0700-2001 5")
  tab.click(cell(1, 0))
  expect tab.is_visible("Nobody can take it.")
  enter(tab, 2, 11, "0700-1900 5")
  tab.click(cell(1, 0))
  expect tab.texts(css(".offer b")) == ["Jonas Lindqvist"]
}

test "a double click hands over one duty, though another button moves under it" {
  tab = open_tab("/")
  tab.type("Delay", "140")
  tab.double_click("Hand over Wed 10 Mar to Jonas Lindqvist")
  tab.click("Undo")
  expect tab.is_disabled("Undo")
}

test "every list of offers says whose next week isn't planned, and puts them last" {
  var roster = Roster { limits: usual_limits }
  add_crew(edit roster, "Ann", day => if day == 0 { "1400-2300 5" } else { "off" })
  add_crew(edit roster, "Ben", day => if day >= 1 { "" } else { "off" })
  add_crew(edit roster, "Cy", day => if day >= 7 { "" } else { "off" })
  add_crew(edit roster, "Di", day => {
    if day == 1 { "1200-2000 5" } else if day >= 8 { "" } else { "off" }
  })

  tab = open_with(roster)
  offers: List<Text> = [
    "Di could absorb +1:00 (rest)",
    "Ben could absorb +4:00 (length) Tue 2 Mar isn't planned yet",
    "Cy could absorb +4:00 (length) Mon 8 Mar isn't planned yet",
  ]
  expect tab.texts(css(".offer > span")) == offers

  // A delay the evening before leaves Ann too little rest, so the same duty is listed as harmed.
  enter(tab, 1, -1, "1600-2300 5")
  tab.type("Delay", "200")
  expect tab.texts(css(".harm .offer > span")) == offers
}
