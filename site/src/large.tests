// A roster of the size that a real base has: 60 people, with a year behind them and two months
// ahead.
import test_tabs { css, open_tab }
import ./helpers { cell, choose_file, enter, verdict }
import ./rules/clock { date_of }
import ./rules/helpers as rows { day_zero }

// Everyone works four days and has three off, each a day after the row above. Those who work
// on the same day, among each ten rows, are a crew.
fn large_sheet() -> Text {
  var text = "Name,Role"
  for day in -365..60 { text.add(",{date_of(day_zero + day)}") }
  for row in 0..60 {
    text.add("\nPerson {row + 1},{if row < 30 { "Captain" } else { "First officer" }}")
    for day in -365..60 {
      text.add(if (day - row).floor_mod(7) < 4 { ",0800-1700 5 RC{row / 10}" } else { ",off" })
    }
  }

  text
}

test "a large roster can be opened, edited and delayed" with test_tabs {
  set_time_limit(3m)
  tab = open_tab("/")
  choose_file(tab, large_sheet())
  expect verdict(tab, "Person 1", 0) == "+3:00 rest"
  tab.click(cell("Person 2", 1))
  tab.click("Later week")
  enter(tab, "Person 2", 8, "0800-1800 5")
  tab.type("Delay", "100")
  tab.type("Delay", "121")
  expect tab.texts(css(".broken")) == ["Rest before duty: 0:02 short"]

  // Five of the second ten work that day, and the three of them who work the next need 12:00 of
  // their 15:00.
  tab.click(cell("Person 13", 8))
  tab.type("Delay", "181")
  expect tab.count(css(".crew li")) == 5
  expect tab.texts(css(".owner")) == ["Person 2", "Person 14", "Person 15", "Person 16"]
  expect tab.count(css(".harm .offer")) == 4 * 3

  // Person 22 works the same days as Person 1, on another flight.
  tab.click(cell("Person 1", 7))
  tab.click(css("[aria-labelledby=cover-title] [aria-label='Swap Mon 8 Mar with Person 22']"))
  expect [1, 22].map(
    row => tab.texts(cell("Person {row}", 7, part: ".flight > :first-child")).join("")
  ) == ["RC2", "RC0"]
  expect tab.count(css(".delay")) == 2
}
