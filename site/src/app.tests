import test_tabs { css, open_blank_tab, open_tab }
import ./helpers {
  begin_typing, cell, contents, enter, is_current, open_with, press_keys, saved_in, verdict,
}
import ./rules/helpers as rows { swap_roster, with_typed }

with test_tabs

test "the first visit shows a fortnight of the sample" {
  tab = open_tab("/")
  headings = tab.texts(css("th.day"))
  expect headings.size == 14 and headings[0] == "Sat 27 Feb" and headings[13] == "Fri 12 Mar"
  expect tab.texts(css("th[aria-current]")) == ["Mon 1 Mar"]
  expect tab.texts(cell("Amara", 0, part: ".times")) == ["0815–1805"]
}

test "the example in README.md goes as shown" {
  tab = open_tab("/")
  expect is_current(tab, "Amara", 0) and verdict(tab, "Amara", 0) == "+0:45 14d duty"
  tab.type("Delay in minutes", "60")
  tab.press("enter")
  expect tab.texts(cell("Amara", 9, part: ".is-breach .flight > :first-child")) == ["RC550"]
  expect tab.texts(css("#tried .broken")) == ["Duty in 14 days: 0:15 over"]
  expect tab.texts(css("#tried .offer > span")) == ["Jonas Lindqvist could absorb +1:05 (length)"]
  tab.click(css("#tried button", text: "Hand over"))
  expect tab.has_text(css(".status-bar"), "No duty is put over a limit.")
  tab.click("Keep delay")
  tab.reload()
  expect tab.texts(cell("Jonas", 9, part: ".flight > :first-child")) == ["RC550"]
  expect [contents(tab, "Amara", 0), contents(tab, "Amara", 9)] == ["0815–1905", "off"]
}

test "each cell has its slack and the limit that comes first" {
  tab = open_tab("/")

  // The 14 days to Amara's release on day 9 have 6 × 11:55 + 3 × 9:50 + 8:15, which is 109:15.
  expect verdict(tab, "Amara", 0) == "+0:45 14d duty"

  // She's released at 1835 on day 6, and reports at 0640.
  expect verdict(tab, "Amara", 6) == "+0:05 rest"

  // Idris is released at 2225 on day 2, and reports at 0545.
  expect verdict(tab, "Idris", 3) == "−4:40 rest"

  // Mei's history only goes back a day. She's released at 1520, and reports at 0550.
  expect verdict(tab, "Mei", 0) == "≤2:30 unknown"
  expect tab.texts(cell("Mei", -2, part: ".sr-only")) == ["unknown"]
}

test "the sample has shared flights, and Amara sets the figure for hers" {
  tab = open_tab("/")
  expect tab.texts(css(".crew li"))
    == ["Amara Okafor Captain +0:45 14d duty", "Sofia Marchetti First officer +2:10 rest"]
  expect tab.texts(css(".flight-figure strong")) == ["+0:45"]
  tab.click(cell("Hanna", 0))
  expect tab.texts(css(".crew button")) == ["Priya Raman", "Hanna Novak"]
}

test "the page says that it's a sample until something is saved" {
  tab = open_tab("/")
  tab.resize(1440, 900)
  expect tab.is_visible("Start your own")
  enter(tab, "Jonas", 0, "leave")
  expect not tab.is_visible("Start your own")
}

test "the page fits a phone, where a cell can be tapped and edited" {
  tab = open_blank_tab()
  tab.add_touch_screen()
  tab.resize(390, 800)
  tab.visit("/")
  expect not tab.overflows_horizontally(css("html"))
  tab.tap(cell("Jonas", 0))
  tab.tap("Edit cell")
  tab.type("Cell", "leave")
  tab.press("enter")
  expect contents(tab, "Jonas", 0) == "leave"
}

test "a duty that's half typed is finished after the window is narrowed or the phone is turned" {
  set_time_limit(2m)
  (from, to) = each(((1440, 900), (720, 900)), ((390, 844), (844, 390)), ((844, 390), (390, 844)))
  tab = open_with(swap_roster())
  tab.resize(from.0, from.1)
  begin_typing(tab, "Ben", 1, "0900-1700 5")
  tab.resize(to.0, to.1)
  press_keys(tab, " RC3")
  tab.press("enter")
  expect saved_in(tab) == with_typed(swap_roster(), "Ben", [(1, "0900-1700 5:00 RC3")])
}

test "typed minutes are tried after the window is narrowed" {
  tab = open_with(swap_roster())
  tab.resize(1440, 900)
  tab.type("Delay in minutes", "90")
  tab.resize(720, 900)
  tab.press("enter")
  expect tab.is_visible("Trying +1:30 for RC1 on Mon 1 Mar.")
}

test "the editor is still in sight once a phone has been turned" {
  tab = open_tab("/")
  tab.resize(390, 844)
  begin_typing(tab, "Mei", 1, "0900-1700 5")
  tab.resize(844, 390)
  editor = tab.bounding_box("Cell")
  expect editor.overlaps(tab.bounding_box(css(".board"))) and editor.y + editor.height <= 391.0
}

test "a divider that was moved in one layout doesn't size the other" {
  tab = open_tab("/")
  tab.resize(1440, 900)
  tab.press_in(css("[role=separator]"), "home")
  expect tab.bounding_box(css(".inspector")).width > 1000.0
  tab.resize(720, 900)
  expect tab.bounding_box(css(".inspector")).height == 310.0
  tab.resize(1440, 900)
  expect tab.bounding_box(css(".inspector")).width == 350.0
}

// Every place where the planner types something that isn't saved at once.
table Form | opener: Str       | field: Str         | text: Str {
  cell     | "Edit cell"       | "Cell"             | "0600-1430 6"
  person   | "Add person"      | "Name"             | "Ines"
  role     | "Edit Mei Tanaka" | "Role"             | "Purser"
  limit    | "Limits"          | "Hours of limit 1" | "12"
}

test "unfinished typing is neither saved nor dropped until the planner says so" {
  set_time_limit(2m)
  (tab, form) = (open_tab("/"), Form.all[each(0..Form.all.size)])
  tab.click(form.opener)
  tab.type(form.field, form.text)
  if form is :cell {
    tab.fire_event(form.field, "blur")
  } else {
    tab.point_at(css("dialog"), -20.0, 20.0)
    tab.pointer_down()
    tab.pointer_up()
  }

  expect tab.value(form.field) == form.text and tab.stored(:local, "roster") is none
  tab.reload()
  expect tab.browser_messages() == ["Leave site?"]
}

test "at any change of size, every field keeps its typing, and the next key goes where the caret was" {
  set_time_limit(2m)
  (tab, form) = (open_tab("/"), Form.all.get(each(0..=Form.all.size)))
  if form is some(opened) { tab.click(opened.opener) }
  field = form?.field else "Delay in minutes"
  tab.type(field, "19")
  tab.press("left")
  var before_caret = "1"
  for (width, height) in [(760, 900), (761, 900), (390, 844), (844, 390), (320, 480), (1440, 900)] {
    tab.resize(width, height)
    tab.press("0")
    before_caret.add("0")
    expect tab.value(field) == "{before_caret}9" and tab.is_focused(field)
  }
}

test "with nothing typed, a reload asks nothing" {
  (tab, form) = (open_tab("/"), Form.all[each(0..Form.all.size)])
  enter(tab, "Jonas", 0, "leave")
  tab.click(form.opener)
  tab.reload()
  expect tab.browser_messages() == []
}

test "random use never makes the page panic" {
  set_time_limit(2m)
  open_tab("/").run_random_steps(150)
}
