import json
import test_tabs { BrowserTab, css, open_blank_tab, open_tab, wait }
import ../helpers { cell, contents, enter, is_current, notices, open_with, times_on }
import ../rules/helpers as rows { swap_roster, usual_roster, with_typed }

with test_tabs

test "minutes that are typed but not entered don't go to the next duty that's selected" {
  tab = open_with(usual_roster())
  tab.type("Delay in minutes", "25")
  tab.click(cell("Ben", 1))
  expect contents(tab, "Ben", 1) == "0700–1500" and tab.value("Delay in minutes") == "0"
}

fn tried(tab: BrowserTab) -> List<Text> { tab.texts(css(".delay > span")) }

const rc1_is_late = "Mon 1 Mar · RC1 0800–1800 +1:30 ground for Ann and Ben"

test "typed minutes go to the duty that they were typed for when another cell is clicked" {
  tab = open_with(swap_roster())
  tab.type("Delay in minutes", "90")
  tab.click(cell("Gus", 0))
  expect tried(tab) == [rc1_is_late] and is_current(tab, "Gus", 0)
  expect tab.texts(css(".facts b")) == ["RC2 1200–2200"] and tab.value("Delay in minutes") == "0"
}

test "typed minutes go to their duty when a day off is tapped or held, which selects just it" {
  set_time_limit(2m)
  tab = open_blank_tab()
  tab.add_touch_screen()
  tab.resize(each(390, 1440), 900)
  tab.store(:local, "roster", json.encode(swap_roster()))
  tab.visit("/")
  tab.type("Delay in minutes", "90")
  if each(false, true) {
    tab.tap(cell("Ben", -1))
  } else {
    tab.point_at(cell("Ben", -1), 10.0, 10.0)
    tab.pointer_down()
    wait(1s)
    tab.pointer_up()
  }

  expect tried(tab) == [rc1_is_late] and is_current(tab, "Ben", -1)
  expect tab.count(css("td[aria-selected=true]")) == 1
}

test "minutes that are typed for just one person stay theirs when their other duty is clicked" {
  tab = open_with(with_typed(swap_roster(), "Ann", [(0, "0800-1800 6 RC1; 2200-2300 0 Sim")]))
  tab.click("Just Ann")
  tab.type("Delay in minutes", "90")
  tab.click(css(".duty .times", text: "2200–2300"))
  expect tried(tab) == ["Mon 1 Mar · RC1 0800–1800 +1:30 ground for Ann"]
  expect tab.texts(css(".facts b")) == ["Sim 2200–2300"]
}

test "typed minutes are tried in the air when Air delay is clicked before Enter" {
  tab = open_with(swap_roster())
  tab.type("Delay in minutes", "30")
  tab.click("Air delay")
  expect tab.texts(css(".delay small")) == ["+0:30 air for Ann and Ben"] and notices(tab) == []
  for name in ["Ann", "Ben"] {
    expect contents(tab, name, 0) == "0800–1830"
    expect tab.texts(cell(name, 0, part: ".flight > :last-child")) == ["flying 6:30"]
  }
}

test "typed minutes are tried for one person when Just Ann is clicked before Enter" {
  tab = open_with(swap_roster())
  tab.type("Delay in minutes", "30")
  tab.click("Just Ann")
  expect tab.texts(css(".delay small")) == ["+0:30 ground for Ann"] and notices(tab) == []
  expect times_on(tab, 0)[..2] == ["0800–1830", "0800–1800"]
}

test "minutes that are typed and then erased aren't tried" {
  tab = open_with(swap_roster())
  for text in ["90", "9", ""] { tab.type("Delay in minutes", text) }
  tab.click(cell("Gus", 0))
  expect tried(tab) == [] and is_current(tab, "Gus", 0) and notices(tab) == []
}

test "minutes that are typed for one person don't go to the crew when another tab changes the duty" {
  tab = open_with(swap_roster())
  tab.click("Just Ann")
  tab.type("Delay in minutes", "90")
  enter(open_tab("/"), "Ann", 0, "0800-1810 6 RC1")
  expect tab.value("Delay in minutes") == "0" and tried(tab) == []
  expect notices(tab) is [notice] and notice.contains("The delay that you were typing")
}
