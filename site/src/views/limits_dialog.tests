import test_tabs { css, open_tab, role }
import ../helpers { open_with, saved_in, verdict }
import ../rules/helpers as rows { swap_roster }

with test_tabs

test "changing a limit changes the cells" {
  tab = open_tab("/")
  tab.click("Limits")
  tab.type("Hours of limit 4", "109")
  tab.click("Save limits")
  expect verdict(tab, "Amara", 9) == "−0:15 14d duty"
}

test "a limit can be added for any stretch of days, and others removed" {
  tab = open_tab("/")
  tab.click("Limits")
  tab.click("Remove limit 4")
  tab.click("Add a limit")
  tab.click("Rolling flying")
  tab.type("Hours of limit 7", "19:20")
  tab.type("Days of limit 7", "3")
  tab.click("Save limits")

  // Amara flies 5:55 + 5:55 + 7:10 in three days, and a delay on the ground adds nothing to that.
  expect verdict(tab, "Amara", 0) == "+2:10 rest"
  tab.click("Air delay")
  expect verdict(tab, "Amara", 0) == "+0:20 3d flying"
}

test "a double click removes one limit, though the next one's button moves under it" {
  tab = open_with(swap_roster())
  tab.click("Limits")
  tab.double_click("Remove limit 1")
  expect tab.count(css(".limits li")) == 6
  tab.click("Save limits")
  expect saved_in(tab).limits == swap_roster().limits[1..]
}

test "a mistake stops the save, and Cancel forgets the draft" {
  tab = open_tab("/")
  tab.click("Limits")
  tab.type("Hours of limit 1", "12.5")
  tab.click("Save limits")
  expect tab.texts(role(:alert)) == ["Give the hours as 12 or 12:30."]
  tab.click("Cancel")
  tab.click("Limits")
  expect tab.value("Hours of limit 1") == "13:00"
}

test "with no limits, the page says so" {
  tab = open_tab("/")
  tab.click("Limits")
  for _ in 0..7 { tab.click("Remove limit 1") }
  tab.click("Save limits")
  expect tab.is_visible("No limits are set.") and tab.count(css(".chart")) == 0
  expect verdict(tab, "Amara", 1) == "+12:35 next duty"
}
