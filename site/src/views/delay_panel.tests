import test_tabs { css, open_tab }
import ../helpers { cell, contents, enter, is_current, open_with, times_on, try_delay, verdict }
import ../rules/helpers as rows { usual_roster, with_typed }

with test_tabs

test "a delay is harmless up to the cell's slack, and a minute more breaks next week's flight" {
  tab = open_tab("/")
  tab.type("Delay", "45")
  expect tab.texts(css(".release")) == ["Released 0:45 late, at 1850. No duty is put over a limit."]
  expect tab.count(css(".harmed")) == 0
  tab.type("Delay", "46")
  expect tab.texts(css(".harm > button")) == ["Wed 10 Mar · RC550 0640–1835"]
  expect tab.texts(css(".broken")) == ["Duty in 14 days: 0:01 over"]
  expect tab.count(css(".harmed")) == 1 and tab.is_visible(cell("Amara", 9, part: ".harmed"))
}

test "a long delay breaks the duty itself, tomorrow's rest and next week's total" {
  tab = open_tab("/")
  tab.type("Delay", "200")

  // The duty lasts 13:10, so the 10:50 that's left before tomorrow's has to be 13:10 too. Sofia
  // flies both of those with Amara.
  expect tab.texts(css(".broken")) == [
    "Length of duty: 0:10 over",
    "Length of duty: 0:10 over",
    "Rest before duty: 2:20 short",
    "Rest before duty: 2:20 short",
    "Duty in 14 days: 2:35 over",
  ]
  expect tab.has_text(css(".status-bar"), "+3:20 for RC204 on Mon 1 Mar. 5 duties break a limit.")
}

test "a trial isn't saved until it's kept" {
  tab = open_tab("/")
  tab.type("Delay", "60")
  expect contents(tab, "Amara", 0) == "0815–1905"
  tab.click("Discard")
  expect contents(tab, "Amara", 0) == "0815–1805" and tab.is_disabled("Undo")
  tab.type("Delay", "60")
  tab.click("Keep delay")
  expect tab.value("Delay") == "0"
  tab.reload()
  expect contents(tab, "Amara", 0) == "0815–1905" and verdict(tab, "Amara", 9) == "−0:15 14d duty"
}

test "a trial lasts while other cells are looked at and edited, and they don't save it" {
  tab = open_tab("/")
  tab.type("Delay", "60")
  enter(tab, "Amara", 5, "0530-1335 5:05")
  expect verdict(tab, "Amara", 9) == "−0:05 14d duty"
  tab.reload()
  expect contents(tab, "Amara", 0) == "0815–1805" and verdict(tab, "Amara", 9) == "+0:55 14d duty"
}

test "changing the delayed duty ends its trial for good" {
  tab = open_tab("/")
  tab.type("Delay", "60")
  enter(tab, "Amara", 0, "off")
  tab.click("Undo")
  expect contents(tab, "Amara", 0) == "0815–1805" and not tab.is_visible("Keep delay")
}

test "a delay on another duty keeps the first" {
  tab = open_tab("/")
  tab.type("Delay", "60")
  tab.click(cell("Amara", 1))
  tab.type("Delay", "10")
  expect [contents(tab, "Amara", 0), contents(tab, "Amara", 1)] == ["0815–1905", "0815–1815"]
  expect tab.texts(css(".release"))
    == ["Released 0:10 late, at 1815. With the other delays: 1 duty breaks a limit."]
}

test "a typed delay stops at the next report" {
  tab = open_tab("/")
  tab.click(cell("Amara", 1))
  enter(tab, "Amara", 1, "1000-2200 5")
  tab.type("Delay in minutes", "9999")
  tab.press("enter")
  expect tab.value("Delay in minutes") == "520" and contents(tab, "Amara", 1) == "1000–0640"
  expect tab.has_text(css(".release"), "Amara Okafor has no room for more.")
}

test "a delay in the air adds to the flying" {
  tab = open_tab("/")
  tab.type("Delay", "30")
  expect tab.texts(css(".measured"))[5] == "65:40 of 100:00"
  tab.click("Air delay")
  expect tab.texts(css(".measured"))[5] == "66:10 of 100:00"
}

test "the slider's track is green for the slack's share of its six hours" {
  tab = open_tab("/")
  expect tab.attribute("Delay", "max") == "360"
  expect (tab.attribute("Delay", "style") else "").contains("0.125")
}

test "a delay for just one person moves only their release, until another duty is selected" {
  tab = open_with(usual_roster())
  tab.click("Just Ann")
  for minutes in ["20", "0", "150"] { tab.type("Delay", minutes) }
  expect times_on(tab, 0)[..3] == ["0800–2030", "0800–1800", "0700–1800"]
  expect tab.texts(css(".release b")) == ["No duty is put over a limit."]

  tab.click(cell("Cy", 0))
  expect tab.attribute("Whole crew", "aria-pressed") == "true"
  expect tab.has_text(css(".inspector"), "That replaces what's being tried")
  tab.press("-")
  expect contents(tab, "Ann", 0) == "0800–2030"
  tab.press("+")
  expect times_on(tab, 0)[..3] == ["0800–1815", "0800–1815", "0700–1815"]
}

test "a delay can be adjusted or narrowed from any of its duties" {
  tab = open_with(usual_roster())
  tab.type("Delay", "30")
  try_delay(tab, "Ben", 0, 40)
  expect times_on(tab, 0)[..4] == ["0800–1840", "0800–1840", "0700–1840", "1800–2300"]
  tab.click("Just Ben")
  expect times_on(tab, 0)[..3] == ["0800–1800", "0800–1840", "0700–1800"]
  tab.click("Whole crew")
  expect contents(tab, "Cy", 0) == "0700–1840" and tab.count(css(".delay")) == 1
}

test "a delay keeps its people when it's adjusted from a duty with another crew" {
  tab = open_with(with_typed(usual_roster(), "Flo", [(0, "0100-0730 6 RC1")]))
  tab.type("Delay", "30")
  expect tab.count(css(".others")) == 0
  try_delay(tab, "Cy", 0, 40)
  expect [contents(tab, "Ann", 0), contents(tab, "Flo", 0)] == ["0800–1840", "0100–0730"]
  expect tab.has_text(css(".others"), "This delay is for Ann, Ben and Cy,")
  tab.click("Whole crew")
  expect contents(tab, "Flo", 0) == "0100–0810" and tab.count(css(".others")) == 0
}

test "a crew's delay stops at the least room, across midnight too, and says whose" {
  var roster = with_typed(usual_roster(), "Ann", [(0, "2345-0600 4 RC9")])
  roster = with_typed(roster, "Ben", [(0, "off"), (1, "0005-0600 4 RC9; 0630-0800 0 Sim")])
  tab = open_with(roster)
  for _ in 0..2 {
    tab.type("Delay in minutes", "90")
    tab.press("enter")
    expect tab.value("Delay in minutes") == "30"
  }

  expect [contents(tab, "Ann", 0), contents(tab, "Ben", 1)] == ["2345–0630", "0005–0630 0630–0800"]
  expect tab.has_text(css(".release"), "Ben has no room for more.")
  tab.click("Keep delay")
  expect tab.texts(css(".release")) == ["Ben has no room for a delay."]
}

test "the slider keeps the focus when its duty changes, but not when another is selected" {
  tab = open_tab("/")
  tab.type("Delay", "10")
  tab.click("Keep delay")
  tab.press_in("Delay", "ctrl+z")
  expect contents(tab, "Amara", 0) == "0815–1805" and tab.is_focused("Delay")
  tab.press("]")
  expect is_current(tab, "Amara", 7) and not tab.is_focused("Delay")
}
