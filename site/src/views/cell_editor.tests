import test_tabs { css, open_tab }
import extra/data_table/clipboard_text
import ../helpers { begin_typing, cell, contents, enter, is_current, verdict }

with test_tabs

test "typing begins a draft, which is explained and then saved" {
  tab = open_tab("/")
  tab.click(cell("Hanna", 3))
  tab.press("2")
  expect tab.value("Cell") == "2"
  tab.type("Cell", "2200-0615 5:30 RC7")
  expect tab.is_visible("2200 to 0615 next day: 8:15 on duty, 5:30 flying.")
  tab.press("tab")
  expect is_current(tab, "Hanna", 4) and tab.is_focused(css("#grid"))
  tab.reload()
  expect contents(tab, "Hanna", 3) == "2200–0615" and verdict(tab, "Hanna", 3) == "+4:45 length"
}

test "one minute too many today breaks a limit nine days later" {
  tab = open_tab("/")
  enter(tab, "Amara", 0, "0815-1850 5:55")
  expect verdict(tab, "Amara", 9) == "+0:00 14d duty"
  enter(tab, "Amara", 0, "0815-1851 5:55")
  expect verdict(tab, "Amara", 9) == "−0:01 14d duty"
}

test "a mistake keeps the draft open, and Escape drops it" {
  tab = open_tab("/")
  enter(tab, "Callum", 1, "0700-1200 3")
  expect tab.is_visible("Callum Reid would be on two duties at once on Tue 2 Mar.")
  tab.press("escape")
  expect contents(tab, "Callum", 1) == "off" and tab.is_disabled("Undo")
}

test "clicking elsewhere saves a draft in its own cell, or says why it couldn't" {
  tab = open_tab("/")
  begin_typing(tab, "Hanna", 3, "leave")
  tab.double_click(cell("Jonas", 0))
  expect contents(tab, "Hanna", 3) == "leave" and tab.value("Cell") == "off"
  tab.type("Cell", "0600-2500 4")
  tab.click("Later week")
  expect tab.is_visible("“0600-2500 4” wasn't saved. “2500” isn't a time from 0000 to 2359.")
  tab.click("Earlier week")
  expect contents(tab, "Jonas", 0) == "off" and not tab.is_visible(css("#cell-editor"))
}

test "a draft waits while the planner looks something up in another window" {
  tab = open_tab("/")
  begin_typing(tab, "Hanna", 3, "0600-1430")

  // When its window loses the focus, a field is told so, and yet stays the page's active element.
  tab.fire_event("Cell", "blur")
  expect tab.is_visible(css("#cell-editor")) and tab.value("Cell") == "0600-1430"
}

test "clearing a day off makes it unknown, and not rest" {
  tab = open_tab("/")
  tab.click(cell("Jonas", 0))
  tab.press("delete")
  expect contents(tab, "Jonas", 0) == "unknown" and verdict(tab, "Jonas", 1) == "≤2:40 unknown"
}

test "a block is filled, undone and redone as one step" {
  tab = open_tab("/")
  for key in ["shift+right", "shift+down", "l"] { tab.press(key) }
  expect [contents(tab, "Amara", 0), contents(tab, "Jonas", 1)] == ["leave", "leave"]
  tab.click("Undo")
  expect [contents(tab, "Amara", 0), contents(tab, "Jonas", 1)] == ["0815–1805", "1305–2225"]
  tab.click("Redo")
  expect contents(tab, "Amara", 0) == "leave"
}

test "a block is copied and pasted as a spreadsheet has it" {
  tab = open_tab("/")
  for key in ["down", "shift+right", "ctrl+c"] { tab.press(key) }
  expect tab.copied() == "off\t1305-2225 5:40 RC320\r\n"
  tab.click(cell("Idris", 4))
  tab.paste(css("#grid"), "l\t1305-2225 5:40\n\toff\n")
  expect [contents(tab, "Idris", 4), contents(tab, "Idris", 5)] == ["leave", "1305–2225"]
  expect [contents(tab, "Hanna", 4), contents(tab, "Hanna", 5)] == ["unknown", "off"]
}

test "a paste with a mistake, or with too many rows, changes nothing" {
  tab = open_tab("/")
  tab.click(cell("Hanna", 0))
  tab.paste(css("#grid"), "off\t0600-2500 4")
  expect tab.has_text(css(".toasts"), "Hanna Novak, Tue 2 Mar: “2500” isn't a time")
  tab.paste(css("#grid"), "off\noff")
  expect tab.has_text(css(".toasts"), "wouldn't fit") and tab.is_disabled("Undo")
}

test "pasting a picture doesn't erase the cell" {
  tab = open_tab("/")
  tab.paste(css("#grid"), "", html: "<img src=\"roster.png\">")
  expect contents(tab, "Amara", 0) == "0815–1805" and tab.is_disabled("Undo")
}

test "a paste changes just the cells that were copied, even blank ones" {
  tab = open_tab("/")
  (width, text) = (each(0..=2), each("", "leave"))
  before = [0, 1, 2].map(day => contents(tab, "Amara", day))
  tab.paste(css("#grid"), clipboard_text.write([List.filled(width, Text(text))][..min(width, 1)]))
  for day, was in before {
    pasted = if text.is_empty() { "unknown" } else { text }
    expect contents(tab, "Amara", day) == if day < width { pasted } else { was }
  }
}

test "two tabs keep each other's changes, and Undo can't erase them" {
  (first, second) = (open_tab("/"), open_tab("/"))
  begin_typing(first, "Priya", 1, "leave")
  enter(second, "Jonas", 0, "leave")
  first.press("enter")
  expect contents(second, "Priya", 1) == "leave" and contents(first, "Jonas", 0) == "leave"
  expect second.is_disabled("Undo")
}

test "hours in a flight's name are refused, whether they're typed or pasted" {
  tab = open_tab("/")
  (text, advice) = each(
    ("0600-1400 2:30 RC1 2:45 RC2", "Add the flying up"),
    ("0600-1000 2 1400Z-2300Z 3", "Put a semicolon"),
  )

  enter(tab, "Hanna", 3, text)
  expect tab.has_text(css("#cell-hint"), advice)
  tab.press("escape")
  tab.paste(css("#grid"), text)
  expect tab.has_text(css(".toasts"), advice) and contents(tab, "Hanna", 3) == "off"
}
