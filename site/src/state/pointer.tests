import test_tabs { BrowserTab, css, wait }
import ../helpers { begin_typing, cell, contents, is_current, open_with, press_keys, times_on }
import ../rules/helpers as rows { ann, late_flo, swap_roster }

with test_tabs

const two_duties = "0600-0900 2; 2100-2300 1"

fn open_at(width: Int) -> BrowserTab {
  tab = open_with(swap_roster())
  tab.resize(width, 900)
  tab
}

fn selected_count(tab: BrowserTab) -> Int { tab.count(css("td[aria-selected=true]")) }

test "a click that saves two duties above it selects only its own cell" {
  tab = open_at(1440)
  begin_typing(tab, ann, 3, two_duties)
  tab.point_at(cell(late_flo, 1), 30.0, 33.0)
  tab.pointer_down()
  wait(100ms)
  tab.pointer_up()
  expect selected_count(tab) == 1 and is_current(tab, late_flo, 1)
  press_keys(tab, "off")
  tab.press("enter")
  expect contents(tab, ann, 3) == "0600–0900 2100–2300"
  expect times_on(tab, 1) == ["off", "0700–1500", "off", "1300–2100", "1400–2200"]
}

test "a double click that saves them edits its own cell" {
  tab = open_at(1440)
  begin_typing(tab, ann, 3, two_duties)
  tab.point_at(cell(late_flo, 1), 30.0, 33.0)
  tab.double_click(cell(late_flo, 1))
  expect tab.value("Cell") == "1400-2200 4:00 RC8" and is_current(tab, late_flo, 1)
}

test "so does one that tries typed minutes, and so makes the status bar taller" {
  tab = open_at(700)
  tab.type("Delay in minutes", "90")
  tab.point_at(cell(late_flo, 1, part: ".times"), 20.0, 1.0)
  tab.double_click(cell(late_flo, 1, part: ".times"))
  expect tab.value("Cell") == "1400-2200 4:00 RC8" and is_current(tab, late_flo, 1)
  expect contents(tab, ann, 0) == "0800–1930"
}
