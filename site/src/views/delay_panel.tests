import test_tabs { css, open_tab }
import ../helpers { cell, contents, enter, verdict }

with test_tabs

test "a delay is harmless up to the cell's slack, and a minute more breaks next week's flight" {
  tab = open_tab("/")
  tab.type("Delay", "45")
  expect tab.texts(css(".release")) == ["Released 0:45 late, at 1850. No duty is put over a limit."]
  expect tab.count(css(".harmed")) == 0
  tab.type("Delay", "46")
  expect tab.texts(css(".harm > button")) == ["Wed 10 Mar · RC550 0640–1835"]
  expect tab.texts(css(".broken")) == ["Duty in 14 days: 0:01 over"]
  expect tab.count(css(".harmed")) == 1 and tab.is_visible(cell(1, 9, part: ".harmed"))
}

test "a long delay breaks the duty itself, tomorrow's rest and next week's total" {
  tab = open_tab("/")
  tab.type("Delay", "200")

  // The duty lasts 13:10, so the 10:50 that's left before tomorrow's has to be 13:10 too.
  expect tab.texts(css(".broken"))
    == ["Length of duty: 0:10 over", "Rest before duty: 2:20 short", "Duty in 14 days: 2:35 over"]
  expect tab.has_text(
    css(".status-bar"),
    "+3:20 for Amara Okafor on Mon 1 Mar. 3 duties break a limit.",
  )
}

test "a trial isn't saved until it's kept" {
  tab = open_tab("/")
  tab.type("Delay", "60")
  expect contents(tab, 1, 0) == "0815–1905"
  tab.click("Discard")
  expect contents(tab, 1, 0) == "0815–1805" and tab.is_disabled("Undo")
  tab.type("Delay", "60")
  tab.click("Keep delay")
  expect tab.value("Delay") == "0"
  tab.reload()
  expect contents(tab, 1, 0) == "0815–1905" and verdict(tab, 1, 9) == "−0:15 14d duty"
}

test "a trial lasts while other cells are looked at and edited, and they don't save it" {
  tab = open_tab("/")
  tab.type("Delay", "60")
  enter(tab, 1, 5, "0530-1335 5:05")
  expect verdict(tab, 1, 9) == "−0:05 14d duty"
  tab.reload()
  expect contents(tab, 1, 0) == "0815–1805" and verdict(tab, 1, 9) == "+0:55 14d duty"
}

test "changing the delayed duty ends its trial for good" {
  tab = open_tab("/")
  tab.type("Delay", "60")
  enter(tab, 1, 0, "off")
  tab.click("Undo")
  expect contents(tab, 1, 0) == "0815–1805" and not tab.is_visible("Keep delay")
}

test "a delay on another duty replaces the first" {
  tab = open_tab("/")
  tab.type("Delay", "60")
  tab.click(cell(1, 1))
  expect tab.has_text(css(".inspector"), "That replaces the delay that's being tried.")
  tab.type("Delay", "10")
  expect [contents(tab, 1, 0), contents(tab, 1, 1)] == ["0815–1805", "0815–1815"]
}

test "a typed delay stops at the next report" {
  tab = open_tab("/")
  tab.click(cell(1, 1))
  enter(tab, 1, 1, "1000-2200 5")
  tab.type("Delay in minutes", "9999")
  tab.press("enter")
  expect tab.value("Delay in minutes") == "520" and contents(tab, 1, 1) == "1000–0640"
  expect tab.has_text(css(".release"), "There's no room for more.")
}

test "a delay in the air adds to the flying" {
  tab = open_tab("/")
  tab.type("Delay", "30")
  expect tab.texts(css(".measured"))[5] == "65:40 of 100:00"
  tab.click("Air delay")
  expect tab.texts(css(".measured"))[5] == "66:10 of 100:00"
}

test "the slider's track is green for the slack's share of its six hours" {
  tab = open_tab("/")
  expect tab.attribute("Delay", "max") == "360"
  expect (tab.attribute("Delay", "style") else "").contains("0.125")
}
