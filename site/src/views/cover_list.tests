import json
import test_tabs { BrowserTab, css, open_tab }
import ../helpers {
  cell, contents, enter, open_with, remove_person, saved_in, times_on, try_delay, verdict,
}
import ../rules/helpers as rows { add_row, blanks, swap_roster, usual_roster, with_typed }
import ../rules/roster { Roster }
import ../rules/sample { usual_limits }

with test_tabs

// The two places where colleagues are listed.
const harms = ".harms"
const selected = "[aria-labelledby=cover-title]"

test "a harmed duty lists who could take it, and why the others couldn't" {
  tab = open_tab("/")
  tab.type("Delay", "60")

  // Callum has 11:20 between this release and his next report. Jonas has the day before and after
  // free, so only the duty's length limits him.
  expect tab.texts(css(".harm .offer > span")) == ["Jonas Lindqvist could absorb +1:05 (length)"]
  expect tab.texts(css(".harm .swap > span"))
    == ["Priya Raman could absorb +1:05 (length) in exchange for RC322 1310–2230"]
  tab.click(css(".harm summary"))
  expect tab.texts(css(".harm .refusal")) == [
    "Tomás Herrera On leave",
    "Mei Tanaka Duty in 14 days: unknown on Wed 10 Mar",
    "Callum Reid Rest before duty: 0:40 short on Thu 11 Mar",
  ]

  // The delayed duty itself can't be swapped, so there she's still ruled out.
  tab.click(css("{selected} summary"))
  expect tab.texts(css("{selected} .refusal"))[0] == "Priya Raman Already on duty"
}

test "handing over the harmed duty clears the breach, and the trial goes on" {
  tab = open_tab("/")
  tab.type("Delay", "60")
  tab.click("Hand over Wed 10 Mar to Jonas Lindqvist")
  expect [contents(tab, "Amara", 9), contents(tab, "Jonas", 9)] == ["off", "0640–1835"]
  expect verdict(tab, "Jonas", 9) == "+1:05 length"
  expect tab.has_text(css(".status-bar"), "+1:00 for RC204 on Mon 1 Mar. No duty is put over")
  tab.click("Undo")
  expect contents(tab, "Jonas", 9) == "off" and verdict(tab, "Amara", 9) == "−0:15 14d duty"
}

test "a delayed duty is handed over with its delay" {
  tab = open_tab("/")
  tab.type("Delay", "30")
  tab.click("Hand over Mon 1 Mar to Jonas Lindqvist")
  expect [contents(tab, "Amara", 0), contents(tab, "Jonas", 0)] == ["off", "0815–1835"]
  expect not tab.is_visible("Keep delay")
}

test "a colleague isn't offered once a much later duty of theirs would break a limit" {
  tab = open_tab("/")
  enter(tab, "Jonas", 11, "0700-2001 5")
  tab.click(cell("Amara", 0))
  expect tab.texts(css(".cover :is(.offer, .swap)"))
    == ["Priya Raman could absorb +3:10 (length) in exchange for RC114 0540–1355 Swap"]
  enter(tab, "Jonas", 11, "0700-1900 5")
  tab.click(cell("Amara", 0))
  expect tab.texts(css(".offer b")) == ["Jonas Lindqvist"]
}

test "when nobody else has the role, the list says so and rules nobody out" {
  tab = open_with(swap_roster())
  remove_person(tab, "Hal")
  tab.click(cell("Ann", 0))
  expect tab.texts(css("{selected} .cover")) == ["Nobody else has this role."]
  expect tab.count(css(".cover details")) == 0
}

test "a double click hands over one duty, though another button moves under it" {
  tab = open_tab("/")
  tab.type("Delay", "140")
  tab.double_click("Hand over Wed 10 Mar to Jonas Lindqvist")
  tab.click("Undo")
  expect tab.is_disabled("Undo")
}

test "every list of offers says whose next week isn't planned, and puts them last" {
  var roster = Roster { limits: usual_limits }
  add_row(edit roster, "Ann", "Captain", [(0, "1400-2300 5")])
  add_row(edit roster, "Ben", "Captain", blanks(1, 14))
  add_row(edit roster, "Cy", "Captain", blanks(7, 14))
  add_row(edit roster, "Di", "Captain", [(1, Text("1200-2000 5"))] + blanks(8, 14))
  tab = open_with(roster)
  offers: List<Text> = [
    "Di could absorb +1:00 (rest)",
    "Ben could absorb +4:00 (length) Tue 2 Mar isn't planned yet",
    "Cy could absorb +4:00 (length) Mon 8 Mar isn't planned yet",
  ]
  expect tab.texts(css(".offer > span")) == offers

  // A delay the evening before leaves Ann too little rest, so the same duty is listed as harmed.
  enter(tab, "Ann", -1, "1600-2300 5")
  tab.type("Delay", "200")
  expect tab.texts(css(".harm .offer > span")) == offers
}

test "a colleague's own delay counts, and handing them a harmed duty saves no delay" {
  roster = with_typed(usual_roster(), "Flo", [(0, "0900-1830 6 RC11")])
  tab = open_with(roster)
  try_delay(tab, "Ann", 0, 90)
  try_delay(tab, "Ed", 0, 31)
  expect tab.texts(css(".harm .nobody")) == ["Nobody can take it."]
  tab.type("Delay", "30")
  expect tab.texts(css(".harm .offer b")) == ["Flo"]
  tab.click("Hand over Tue 2 Mar to Flo")
  expect tab.texts(css(".delay b")) == ["+1:30 ground", "+0:30 ground"]
  tab.click("Discard")
  expect times_on(tab, 0)
    == ["0800–1800", "0800–1800", "0700–1800", "1800–2300", "0900–1830", "0900–1830"]
  expect saved_in(tab)
    == with_typed(with_typed(roster, "Ben", [(1, "off")]), "Flo", [(1, "0700-1500 5 RC7")])
}

test "an offer's slack counts the colleague's own delay" {
  var roster = with_typed(usual_roster(), "Flo", [(0, "0900-1830 6 RC11")])
  roster.limits = [:total(:duty, 7, 20 * 60)]
  tab = open_with(roster)
  try_delay(tab, "Ed", 0, 20)
  tab.click(cell("Ben", 1))
  expect tab.texts(css(".offer > span")) == ["Flo could absorb +2:10 (7d duty)"]
}

test "handing over a delayed duty saves that delay for its whole crew, and no other" {
  tab = open_with(usual_roster())
  try_delay(tab, "Ed", 0, 20)
  try_delay(tab, "Ann", 0, 90)
  tab.click(cell("Ben", 0))
  tab.click("Hand over Mon 1 Mar to Flo")
  var expected = usual_roster()
  cells: List<(Text, Text)> = [
    ("Ann", "0800-1930 6 RC1"),
    ("Ben", "off"),
    ("Cy", "0700-1930 6 RC1"),
    ("Flo", "0800-1930 6 rc 1"),
  ]
  for (name, text) in cells { expected = with_typed(expected, name, [(0, text)]) }
  expect saved_in(tab) == expected and contents(tab, "Ed", 0) == "0900–1850"
  tab.click("Undo")
  expect saved_in(tab) == usual_roster()
    and tab.texts(css(".delay small")) == ["+0:20 ground for Ed"]
}

// Tries 90 minutes on RC1, which leaves Ben short of rest for RC7.
fn open_late(roster: Roster) -> BrowserTab {
  tab = open_with(roster)
  try_delay(tab, "Ann", 0, 90)
  tab
}

fn swaps_in(tab: BrowserTab, part: Str) -> List<Text> { tab.texts(css("{part} .swap > span")) }

const flo_swaps = "Flo could absorb +5:00 (length) in exchange for RC8 1400–2200"

test "a duty that nobody is offered lists its swaps, whether it's harmed or selected" {
  tab = open_late(swap_roster())
  expect tab.texts(css(".harm > button")) == ["Tue 2 Mar · RC7 0700–1500"]
  expect tab.count(css(".harm .offer")) == 0 and swaps_in(tab, harms) == [flo_swaps]
  tab.click(css(".harm summary"))
  expect tab.texts(css(".harm .refusal b")) == ["Gus"] and tab.count(css(".harm .nobody")) == 0
  tab.click("Discard")
  tab.click(cell("Ben", 1))
  expect swaps_in(tab, selected) == [flo_swaps] and tab.count(css(".nobody")) == 0
}

test "a swap is saved at once and undone whole, and the delay is still being tried" {
  tab = open_late(swap_roster())
  tab.click("Swap Tue 2 Mar with Flo")
  expected = with_typed(swap_roster(), "Ben", [(1, "1400-2200 4 RC8")])
  expect saved_in(tab) == with_typed(expected, "Flo", [(1, "0700-1500 5 RC7")])
  expect tab.is_visible("Flo now has RC7 0700–1500 on Tue 2 Mar, and Ben has RC8 1400–2200.")
  expect tab.count(css(".harm")) == 0
  expect tab.texts(css(".delay small")) == ["+1:30 ground for Ann and Ben"]
  tab.click(cell("Ben", 1))
  expect tab.texts(css(".crew button")) == ["Ben", "Hal"]
  tab.click("Undo")
  expect saved_in(tab) == swap_roster() and tab.is_disabled("Undo")
  expect tab.texts(css(".delay small")) == ["+1:30 ground for Ann and Ben"]
}

test "a swap and then a hand-over of the delayed duty are undone one at a time" {
  tab = open_late(swap_roster())
  tab.click("Swap Tue 2 Mar with Flo")
  tab.click(cell("Ann", 0))
  expect tab.texts(css("{selected} .offer > span")) == ["Hal could absorb +1:30 (length)"]
  tab.click("Hand over Mon 1 Mar to Hal")

  var swapped = with_typed(swap_roster(), "Ben", [(1, "1400-2200 4 RC8")])
  swapped = with_typed(swapped, "Flo", [(1, "0700-1500 5 RC7")])
  var handed = with_typed(swapped, "Ann", [(0, "off")])
  for name in ["Ben", "Hal"] { handed = with_typed(handed, name, [(0, "0800-1930 6 RC1")]) }
  expect saved_in(tab) == handed and tab.count(css(".delay")) == 0

  tab.click("Undo")
  expect saved_in(tab) == swapped and tab.count(css(".delay")) == 0
  expect times_on(tab, 0)[..2] == ["0800–1800", "0800–1800"]
  tab.click("Undo")
  expect saved_in(tab) == swap_roster() and tab.is_disabled("Undo")
}

test "swaps are ordered as offers are, and say whose week isn't planned" {
  var roster = swap_roster()
  add_row(edit roster, "Ivy", "First officer", [(1, Text("1600-2200 4 RC12"))] + blanks(4, 14))
  add_row(edit roster, "Jo", "First officer", [(1, "1200-1600 3 RC10"), (2, "0500-1300 5 RC5")])
  expect swaps_in(open_late(roster), harms) == [
    flo_swaps,
    "Jo could absorb +2:00 (rest) in exchange for RC10 1200–1600",
    "Ivy could absorb +5:00 (length) in exchange for RC12 1600–2200 Fri 5 Mar isn't planned yet",
  ]
}

test "a duty that's in a tried delay can't be swapped, on either side" {
  tab = open_late(swap_roster())
  try_delay(tab, "Hal", 1, 10)
  expect swaps_in(tab, harms) == [] and tab.texts(css(".harm .nobody")) == ["Nobody can take it."]
  tab.click("Remove the delay for Flo and Hal, Tue 2 Mar · RC8 1400–2200")
  expect swaps_in(tab, harms) == [flo_swaps]
  try_delay(tab, "Ben", 1, 10)
  expect tab.count(css(".harm")) == 1 and tab.count(css(".swap")) == 0
}

test "a colleague's own delay can rule out a swap" {
  tab = open_late(with_typed(swap_roster(), "Flo", [(0, "0900-1830 6 RC11")]))
  try_delay(tab, "Flo", 0, 30)
  expect tab.texts(css(".harm .swap b")) == ["Flo"]
  tab.type("Delay", "31")
  expect tab.texts(css(".harm .nobody")) == ["Nobody can take it."]
}

test "there's no swap with someone in the crew, or who has two duties that day" {
  text = each("0800-1600 5 RC7", "0900-1000 0 Sim; 2200-2330 1 RC8")
  tab = open_late(with_typed(swap_roster(), "Flo", [(1, text)]))
  expect tab.texts(css(".harm .nobody")) == ["Nobody can take it."]
}

test "someone who's offered a duty outright isn't a swap too" {
  roster = with_typed(swap_roster(), "Flo", [(1, "1600-2200 4 RC8")])
  tab = open_with(Roster { ..roster, limits: [:longest_duty(13 * 60)] })
  tab.click(cell("Ben", 1))
  expect tab.texts(css(".offer b")) == ["Flo"] and tab.texts(css(".swap b")) == ["Gus"]
  expect tab.texts(css(".cover li > button")) == ["Hand over", "Swap"]
}

test "a swap that another tab has made impossible changes nothing, and says so" {
  set_time_limit(2m)
  tab = open_late(swap_roster())
  changes: List<(Text, Int, Text)> = [
    ("Flo", 1, "1400-2200 3 RC8"),
    ("Flo", 0, "1200-2200 6"),
    ("Ben", 1, "0700-1500 4 RC7"),
    ("Ben", 2, "0500-1300 5"),
  ]
  (name, day, text) = changes[each(0..4)]
  changed = with_typed(swap_roster(), name, [(day, text)])
  tab.store(:local, "roster", json.encode(changed), is_heard: false)
  tab.click("Swap Tue 2 Mar with Flo")
  expect saved_in(tab) == changed and tab.count(css(".delay")) == 1
  expect tab.is_visible("That swap with Flo is no longer possible, so nothing was changed.")
}

test "a swap keeps what another tab has changed meanwhile" {
  tab = open_late(swap_roster())
  changed = with_typed(swap_roster(), "Flo", [(5, "leave")])
  tab.store(:local, "roster", json.encode(changed), is_heard: false)
  tab.click("Swap Tue 2 Mar with Flo")
  expect [contents(tab, "Flo", 1), contents(tab, "Flo", 5)] == ["0700–1500", "leave"]
}

test "a double click swaps once, though the swap back moves under it" {
  tab = open_with(swap_roster())
  tab.click(cell("Ben", 1))
  tab.double_click("Swap Tue 2 Mar with Flo")
  expect contents(tab, "Ben", 1) == "1400–2200"
  tab.click("Undo")
  expect saved_in(tab) == swap_roster() and tab.is_disabled("Undo")
}

// Adds first officers who are off on every day, and then some who have a late duty on day 1.
fn with_spares(free: Int, working: Int) -> Roster {
  var roster = swap_roster()
  for number in 1..=free { add_row(edit roster, "Free {number}", "First officer", []) }
  for number in 1..=working {
    add_row(edit roster, "Late {number}", "First officer", [(1, "1400-2200 4")])
  }

  roster
}

fn names_in(tab: BrowserTab, part: Str) -> Text {
  tab.texts(css("{part} :is(.offer, .swap) b")).join(", ")
}

test "a harmed duty shows three offers, and one of the rest can be opened and handed it" {
  tab = open_late(with_spares(5, 0))
  expect names_in(tab, harms) == "Free 1, Free 2, Free 3, Flo"
  tab.click("Show 2 more offers")
  expect names_in(tab, harms) == "Free 1, Free 2, Free 3, Free 4, Free 5, Flo"
  tab.click("Hand over Tue 2 Mar to Free 5")
  expect [contents(tab, "Ben", 1), contents(tab, "Free 5", 1)] == ["off", "0700–1500"]
}

test "a harmed duty shows three swaps, and its list stays open as the delay changes" {
  tab = open_late(with_spares(4, 4))
  short = "Free 1, Free 2, Free 3, Flo, Late 1, Late 2"
  all = "Free 1, Free 2, Free 3, Free 4, Flo, Late 1, Late 2, Late 3, Late 4"
  expect names_in(tab, harms) == short
  tab.click("Show 1 more offer and 2 more swaps")
  tab.type("Delay", "100")
  expect names_in(tab, harms) == all
  tab.click("Show fewer")
  tab.click(cell("Ben", 1))
  expect names_in(tab, harms) == short and names_in(tab, selected) == all
  expect tab.count(css(".more")) == 1
}

test "with three offers and three swaps, a harmed duty has no more to open" {
  tab = open_late(with_spares(3, 2))
  expect tab.count(css(".harm :is(.offer, .swap)")) == 6 and tab.count(css(".more")) == 0
}
