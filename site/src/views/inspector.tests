import test_tabs { BrowserTab, css, open_tab }
import ../helpers { cell, contents, enter, open_with, saved_in, try_delay }
import ../rules/helpers as rows { swap_roster, with_typed }
import ../rules/roster { Roster }

with test_tabs

test "a duty's slack is explained, with the day on which the limit is reached" {
  tab = open_tab("/")
  expect tab.texts(css(".facts")) == ["RC204 0815–1805 · 9:50 duty · 5:55 flying"]
  expect tab.is_visible("Can absorb 0:45 of delay")
  expect tab.is_visible("The first limit reached is duty in 14 days, on Wed 10 Mar.")
}

test "each limit has its figures" {
  tab = open_tab("/")
  tab.click(cell("Amara", 9))

  // The 28 days have Amara's last 14, and two more duties of 9:50 with 5:55 of flying. Her longest
  // rest is from 1835 on day 2 to 0530 on day 5.
  expect tab.texts(css(".measured")) == [
    "11:55 of 13:00", "12:35, needs 12:00", "53:50 of 60:00", "109:15 of 110:00",
    "128:55 of 190:00", "77:40 of 100:00", "58:55, needs 36:00",
  ]
  expect tab.texts(css(".spare"))[..4] == ["1:05 spare", "0:35 spare", "6:10 spare", "0:45 spare"]
}

test "missing history is shown as unknown" {
  tab = open_tab("/")
  tab.click(cell("Mei", 0))
  expect tab.is_visible("Can't be confirmed")

  // Mei's only rest that's known runs from 2358 yesterday, when any night duty was over, until
  // 0920. The week up to 1520 has 168:00 − 15:22 before that.
  measured = tab.texts(css(".measured"))
  expect measured[1] == "9:22 known, may need 24:00"
  expect measured[2] == "6:00 of 60:00, and 152:38 unknown"
  expect measured[6] == "9:22 known, needs 36:00"
  expect tab.texts(css(".spare"))[..3] == ["7:00 spare", "unknown", "unknown"]
}

test "a day off isn't called rest until the day before it is filled in" {
  tab = open_tab("/")
  tab.click(cell("Mei", -1))
  expect tab.has_text(css(".outlook"), "isn't counted as rest")
  enter(tab, "Mei", -2, "off")
  tab.click(cell("Mei", -1))
  expect tab.has_text(css(".outlook"), "This counts as rest")

  // Mei has now rested since 2358 on the day before yesterday.
  tab.click(cell("Mei", 0))
  expect tab.texts(css(".spare"))[1] == "9:22 spare"
}

test "either of a day's two duties can be looked at" {
  tab = open_tab("/")
  enter(tab, "Hanna", 3, "0100-0400 2 A; 1500-2000 3 B")
  expect tab.is_visible("Can't absorb any delay")
  tab.click(css(".segmented button", text: "1500–2000"))
  expect tab.is_visible("Rest before duty: 1:00 short.")
}

test "marking a block's blanks as off leaves its other cells alone" {
  tab = open_tab("/")
  tab.click(cell("Mei", 0))
  for _ in 0..3 { tab.press("shift+left") }
  expect tab.is_visible("They include 2 blank days.")
  tab.click("Mark the blanks as off")
  expect [contents(tab, "Mei", -3), contents(tab, "Mei", -2), contents(tab, "Mei", 0)]
    == ["off", "off", "0920–1520"]
}

fn ruled_out(tab: BrowserTab) -> List<Text> {
  if tab.count(css(".harm details[open]")) == 0 { tab.click(css(".harm summary")) }
  tab.texts(css(".harm .refusal"))
}

fn with_block_as(text: Str) -> Roster {
  cells = [1, 2].map(day => (day, Text(text)))
  with_typed(with_typed(swap_roster(), "Flo", cells), "Gus", cells)
}

test "marking a block as leave or clearing it rules its people out, and the delay goes on" {
  tab = open_with(swap_roster())
  try_delay(tab, "Ann", 0, 90)
  tab.click(cell("Flo", 1))
  for key in ["shift+right", "shift+down"] { tab.press(key) }
  steps: List<(Text, Roster, Text?)> = [
    ("Mark all as leave", with_block_as("leave"), "On leave"),
    ("Clear all", with_block_as(""), "Tue 2 Mar is blank"),
    ("Undo", with_block_as("leave"), "On leave"),
    ("Undo", swap_roster(), none),
  ]
  for (button, roster, reason) in steps {
    tab.click(button)
    expect saved_in(tab) == roster
    expect tab.texts(css(".delay small")) == ["+1:30 ground for Ann and Ben"]
    if reason is some(text) {
      expect tab.texts(css(".harm .nobody")) == ["Nobody can take it."]
      expect ruled_out(tab) == ["Flo {text}", "Gus {text}"]
    }
  }
}

test "a meter fills as its limit comes nearer" {
  tab = open_tab("/")

  // The duty is 9:50 of 13:00, and it needs 12:00 of the 61:40 of rest that it has.
  (meters, fills) = (tab.bounding_boxes(css(".meter")), tab.bounding_boxes(css(".meter .sure")))
  for at, share in [0.75, 0.19] {
    expect (fills[at].width - share * meters[at].width).abs() < 0.5
  }
}
