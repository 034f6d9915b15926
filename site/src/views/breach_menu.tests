import test_tabs { css, open_tab, role }
import ../helpers { enter, is_current, try_delay, verdict }

with test_tabs

test "breaches are listed soonest first, and lead to their cells" {
  tab = open_tab("/")
  tab.click("Later week")
  enter(tab, 2, 13, "1305-0235 5")
  tab.click("Today")
  tab.click("2 breaches from today on")
  expect tab.texts(role(:menuitem)) == [
    "Idris Haddad, Thu 4 Mar Rest before duty: 4:40 short",
    "Jonas Lindqvist, Sun 14 Mar Length of duty: 0:30 over",
  ]
  tab.click(css("[role=menuitem]", showing: "Jonas"))
  expect is_current(tab, 2, 13) and tab.is_visible("Breaks a limit")
}

test "with no breach left, the duties that are unknown are still counted" {
  tab = open_tab("/")
  enter(tab, 8, 3, "off")

  // Those are all of Mei's.
  expect tab.texts(css(".survey > span")) == ["11 duties unknown", "No known breach from today on"]
}

test "today's breaches are counted, and yesterday's aren't" {
  tab = open_tab("/")
  enter(tab, 9, 0, "0100-1425 5")
  enter(tab, 6, -1, "0900-2245 5")
  expect tab.is_visible("2 breaches from today on")
}

test "a duty from last night that's still over its limit today is counted" {
  tab = open_tab("/")
  enter(tab, 8, 3, "off")
  for day in [0, 1] { enter(tab, 9, day, "off") }
  enter(tab, 9, -1, "2200-1200 5")
  expect verdict(tab, 9, -1) == "−1:00 length"
  expect tab.is_visible("1 breach from today on")
}

test "the count and the list take in every delay, and count nobody twice" {
  tab = open_tab("/")
  try_delay(tab, 1, 0, 46)
  try_delay(tab, 5, 0, 151)
  expect tab.texts(css(".doubts")) == ["10 duties unknown"]
  tab.click("3 breaches from today on")
  expect tab.texts(css("[role=menuitem] b"))
    == ["Mei Tanaka, Tue 2 Mar", "Idris Haddad, Thu 4 Mar", "Amara Okafor, Wed 10 Mar"]
}
