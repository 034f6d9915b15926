import test_tabs { css, open_tab }
import ../helpers { cell, is_current }

with test_tabs

test "the arrows move the cursor, and stop at the top" {
  tab = open_tab("/")
  expect is_current(tab, "Amara", 0)
  for key in ["up", "down", "right"] { tab.press(key) }
  expect is_current(tab, "Jonas", 1)
  tab.press("end")
  expect is_current(tab, "Jonas", 11)
}

test "moving past the edge brings another day into view" {
  tab = open_tab("/")
  for key in ["home", "left"] { tab.press(key) }
  expect tab.texts(css("th.day"))[0] == "Fri 26 Feb" and is_current(tab, "Amara", -3)
}

test "the cursor goes along when the page is turned" {
  tab = open_tab("/")
  tab.click("Later week")
  expect tab.texts(css("th.day"))[0] == "Sat 6 Mar" and is_current(tab, "Amara", 7)
  tab.type("First day shown", "2027-01-30")
  tab.press("enter")
  expect tab.texts(css("th.day"))[0] == "Sat 30 Jan" and is_current(tab, "Amara", -28)
  tab.click("Today")
  expect is_current(tab, "Amara", 0)
}

test "Shift or a drag selects a block, and the drag ends when it's let go" {
  tab = open_tab("/")
  for key in ["shift+right", "shift+right", "shift+down"] { tab.press(key) }
  expect tab.count(css("td[aria-selected=true]")) == 6
  tab.drag(cell("Priya", 1), cell("Tomás", 2))
  tab.hover(cell("Callum", 6))
  expect tab.count(css("td[aria-selected=true]")) == 4 and is_current(tab, "Tomás", 2)
}

test "a year can be typed a digit at a time" {
  tab = open_tab("/")

  // Only a real date field has parts to type in, and measuring moves the test to Chromium.
  _ = tab.bounding_box("First day shown")
  tab.focus("First day shown")
  for key in ["right", "right", "2", "0", "2", "8"] { tab.press(key) }
  expect tab.value("First day shown") == "2028-02-27"
    and tab.texts(css("th.day"))[0] == "Sun 27 Feb"
}
