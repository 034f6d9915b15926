import test_tabs { open_tab }
import ../helpers { contents, enter, is_current }

with test_tabs

test "plus and minus try a delay, and Escape discards it" {
  tab = open_tab("/")
  for key in ["+", "+", "+", "-"] { tab.press(key) }
  expect contents(tab, "Amara", 0) == "0815–1835"
  tab.press("escape")
  expect contents(tab, "Amara", 0) == "0815–1805"
}

test "Escape in a draft or a dialog leaves the trial alone" {
  tab = open_tab("/")
  for key in ["+", "enter", "escape", "?"] { tab.press(key) }
  expect tab.is_visible("How it works")
  tab.press("escape")
  expect not tab.is_visible("How it works") and contents(tab, "Amara", 0) == "0815–1820"
}

test "there are keys to undo, redo and turn the page" {
  tab = open_tab("/")
  enter(tab, "Jonas", 0, "leave")
  tab.press("ctrl+z")
  expect contents(tab, "Jonas", 0) == "off"
  tab.press("ctrl+shift+z")
  expect contents(tab, "Jonas", 0) == "leave"
  for key in ["]", "]", "["] { tab.press(key) }
  expect is_current(tab, "Jonas", 7)
}
