import test_tabs { css, open_tab }

test "the help says how flying is counted in a window that cuts a duty" with test_tabs {
  tab = open_tab("/")
  tab.press("?")
  expect tab.has_text(
    css("dialog"),
    "as much of its flying as could fit. That can overstate a total, but never understate one.",
  )
}

test "the help says who is in a crew" with test_tabs {
  tab = open_tab("/")
  tab.press("?")
  expect tab.has_text(css("dialog"), "everyone with an overlapping duty of the same flight name")
}

test "the help says what a swap is" with test_tabs {
  tab = open_tab("/")
  tab.press("?")
  expect tab.has_text(css("dialog"), "and gives its owner their only duty of that day")
}
