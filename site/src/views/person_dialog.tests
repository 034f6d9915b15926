import test_tabs { css, open_tab }
import ../helpers { cell, contents, enter, is_current, row_names, verdict }

with test_tabs

test "someone new has no history, so their first duty is unknown" {
  tab = open_tab("/")
  tab.click("Add person")
  tab.type("Name", " ")
  expect tab.is_disabled("Save person")
  tab.type("Name", "Ines Duarte")
  tab.click("Save person")
  expect row_names(tab).find("Ines Duarte") == 9
  expect is_current(tab, "Ines", 0)
    and tab.is_focused(css("#grid"))
    and contents(tab, "Ines", 0) == "unknown"
  enter(tab, "Ines", 0, "0600-1000 2")
  expect verdict(tab, "Ines", 0) == "≤9:00 unknown"
}

test "a change of role changes who is offered" {
  tab = open_tab("/")
  for (role, offered) in [("Purser", 0), ("captain", 1)] {
    tab.click("Edit Jonas Lindqvist")
    tab.type("Role", role)
    tab.click("Save person")
    expect tab.count(css(".offer")) == offered
  }
}

test "removing someone ends their trial, and can be undone" {
  tab = open_tab("/")
  tab.type("Delay", "60")
  tab.click("Edit Amara Okafor")
  tab.click("Remove")
  expect is_current(tab, "Jonas", 0)
    and tab.texts(css("tr.current .name button")) == ["Jonas Lindqvist"]
  expect not tab.is_visible("Keep delay")
  tab.click("Undo")
  expect row_names(tab)[0] == "Amara Okafor" and contents(tab, "Amara", 0) == "0815–1805"
}

test "with everyone removed, the page says how to begin" {
  tab = open_tab("/")
  for _ in 0..9 {
    tab.click(css("tr.current .name button"))
    tab.click("Remove")
  }

  tab.click("Add the first person")
  tab.type("Name", "Ines Duarte")
  tab.press("enter")
  expect tab.count(css("tbody tr")) == 1 and tab.is_visible(cell("Ines", 0))
}

test "a role that's already in use is suggested" {
  tab = open_tab("/")
  tab.click("Add person")
  tab.type("Role", "cap")
  tab.click(css("[role=option]", text: "Captain"))
  expect tab.value("Role") == "Captain"
}
