import test_tabs { BrowserTab, css }
import ../helpers { cell, is_current, open_with, row_names, try_delay, verdict }
import ../rules/helpers as rows { usual_roster, with_typed, without_history }

with test_tabs

fn flight_text(tab: BrowserTab) -> Text { tab.texts(css(".flight-figure > *")).join(" ") }

fn marked(tab: BrowserTab) -> List<Text> {
  row_names(tab).filter(name => tab.count(cell(name, 0, part: ".crew-mark")) == 1)
}

test "selecting a duty marks its crew, and gives each one's figure and the flight's" {
  tab = open_with(usual_roster())
  expect marked(tab) == ["Ann", "Ben", "Cy"] and tab.count(css(".crew-mark")) == 3
  expect tab.texts(css(".crew li"))
    == ["Ann Captain +3:00 length", "Ben First officer +1:00 rest", "Cy Cabin +2:00 length"]
  expect flight_text(tab) == "+1:00 Set by Ben: rest before duty, on Tue 2 Mar."
  expect verdict(tab, "Ann", 0) == "+3:00 length"
  tab.click(css(".crew button", text: "Cy"))
  expect is_current(tab, "Cy", 0)

  tab.click(cell("Di", 0))
  expect marked(tab) == ["Di"] and tab.count(css(".crew, .flight-figure")) == 0
  expect not tab.is_visible("Whole crew")
  tab.click(cell("Flo", 0))
  expect marked(tab) == []
}

test "missing history makes the flight's figure a ≤, and says whose it is" {
  roster = without_history(usual_roster(), "Ann")
  expect flight_text(open_with(roster))
    == "≤1:00 Set by Ben: rest before duty, on Tue 2 Mar. That's if the blank days are rest. Ann's duty can't be confirmed."
  expect flight_text(open_with(without_history(roster, "Cy")))
    .ends_with("The duties of Ann and Cy can't be confirmed.")
}

test "one person's lower bound is the flight's" {
  // Ann's week has 10:00 and 47:58 unknown, which only day 5 can take past 60:00.
  roster = with_typed(usual_roster(), "Ann", [(3, ""), (5, "0800-1800 6")])
  expect flight_text(open_with(roster)) == "≥0:00 Set by Ann: duty in 7 days, on Sat 6 Mar."
  expect flight_text(open_with(with_typed(roster, "Ann", [(1, ""), (3, "off")])))
    == "≥0:00 Set by Ann: rest before duty, if there's a duty in the blank time from Tue 2 Mar."
}

test "one person's breach is the flight's" {
  tab = open_with(with_typed(usual_roster(), "Cy", [(0, "0430-1800 6 RC1")]))
  expect flight_text(tab) == "−0:30 Set by Cy: length of duty, on Mon 1 Mar."
}

test "with no limit in reach, the flight's figure says whose room ends" {
  var roster = usual_roster()
  roster.limits = []
  expect flight_text(open_with(roster))
    == "+12:59 Set by Cy: no limit, but their duty would last a whole day on Tue 2 Mar."
  expect flight_text(open_with(with_typed(roster, "Ann", [(1, "0100-0200 0")])))
    == "+7:00 Set by Ann: their next duty, on Tue 2 Mar."
}

test "the flight's figure counts other delays but not its own, and sets the slider's track" {
  var roster = usual_roster()
  roster.limits = [:total(:duty, 7, 19 * 60 + 50)]
  tab = open_with(roster)
  try_delay(tab, "Ben", 1, 20)
  tab.click(cell("Ann", 0))
  for minutes in ["0", "200"] {
    tab.type("Delay", minutes)
    expect flight_text(tab) == "+1:30 Set by Ben: duty in 7 days, on Tue 2 Mar."
  }

  // A delay for just Ben would be replaced by one on the flight, so that's its own too.
  tab.click(cell("Ben", 0))
  tab.click("Just Ben")
  tab.click(cell("Ann", 0))
  expect flight_text(tab) == "+1:30 Set by Ben: duty in 7 days, on Tue 2 Mar."
  expect (tab.attribute("Delay", "style") else "").contains("0.25")
}

test "a delay doesn't bring in someone whom only its late release overlaps" {
  tab = open_with(usual_roster())
  tab.type("Delay", "60")
  expect marked(tab) == ["Ann", "Ben", "Cy"]
  tab.click(cell("Di", 0))
  expect marked(tab) == ["Di"] and tab.value("Delay") == "0"
}
