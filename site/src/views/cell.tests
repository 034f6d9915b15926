import test_tabs { BrowserTab, css, open_tab }
import ../helpers { cell, choose_file, enter, open_with, verdict }
import ../rules/clock { date_of }
import ../rules/helpers as rows { add_row, blanks, day_zero }
import ../rules/limits { Limit }
import ../rules/roster { Roster }
import ../rules/sample { usual_limits }

with test_tabs

test "a cell has its flight and its flying hours, and is colored by how it stands" {
  tab = open_tab("/")
  expect tab.texts(cell("Amara", 0, part: ".flight > span")) == ["RC204", "flying 5:55"]
  tones = [("Amara", 0), ("Jonas", 1), ("Mei", 0), ("Idris", 3)].map(((name, day)) => {
    tab.attribute(cell(name, day, part: ".duty"), "class") else ""
  })

  expect tones == ["duty is-tight", "duty is-easy", "duty is-unknown", "duty is-breach"]
}

test "a night duty's bar is shared between its two days" {
  tab = open_tab("/")
  enter(tab, "Hanna", 3, "1800-0300 5")
  for (day, from, length) in [(3, 0.75, 0.25), (4, 0.0, 0.125)] {
    (strip, bar) = (
      tab.bounding_box(cell("Hanna", day, part: ".strip")),
      tab.bounding_box(cell("Hanna", day, part: ".strip i")),
    )
    expect (bar.x - strip.x - from * strip.width).abs() < 0.5
    expect (bar.width - length * strip.width).abs() < 0.5
  }
}

test "slack that a later blank day hides is only a lower bound, and a delay past it is in doubt" {
  tab = open_tab("/")

  // Amara's week up to day 6 then has 43:30 of its 60:00, and the blank day may hide 30:40 more.
  enter(tab, "Amara", 5, "")
  expect verdict(tab, "Amara", 0) == "≥0:00 7d duty"
  tab.click(cell("Amara", 0))
  tab.type("Delay", "10")
  expect tab.has_text(css(".release"), "can't be confirmed")
    and not tab.has_text(css(".release"), "break")
  expect tab.count(css(".harm.is-unknown")) > 0 and tab.count(css(".harm.is-breach")) == 0
}

test "a lower bound allows for a duty on tomorrow's blank day" {
  tab = open_tab("/")
  var sheet = "Name,Role", row = "Ada,Captain"
  for day in -30..=4 {
    sheet.add(",{date_of(day_zero + day)}")
    row.add(match day {
      0 => ",1200-2000 4"
      1 => ","
      4 => ",0800-1200 2"
      else => ",off"
    })
  }

  choose_file(tab, "{sheet}\n{row}")
  expect verdict(tab, "Ada", 0) == "≥0:00 rest"
  tab.click(cell("Ada", 0))
  expect tab.has_text(
    css(".outlook"),
    "Any more could break the limit on rest before duty, if there's a duty in the blank time from Tue 2 Mar.",
  )
  tab.type("Delay", "90")
  expect tab.has_text(css(".release"), "Filling in the blank days may show more harm.")
  tab.click("Discard")
  enter(tab, "Ada", 1, "0900-1300 2")
  expect verdict(tab, "Ada", 0) == "+1:00 rest"
  enter(tab, "Ada", 1, "0800-1300 2")
  expect verdict(tab, "Ada", 0) == "+0:00 rest"
}

test "a colleague with the very same duty isn't marked as harmed" {
  tab = open_tab("/")
  enter(tab, "Jonas", 9, "0640-1835 7:10 RC550")
  tab.click(cell("Amara", 0))
  tab.type("Delay", "60")
  expect tab.count(css(".harmed")) == 1
}

// Opens a roster of Ann alone, who works on these days, has one that's blank, and is otherwise off.
fn open_ann(worked: [Int], blank: Int, limits: List<Limit> = usual_limits) -> BrowserTab {
  var roster = Roster { limits }
  duties = worked.map(day => (day, Text("0800-1800 6")))
  add_row(edit roster, "Ann", "Captain", duties + blanks(blank, blank))
  open_with(roster)
}

test "a blank day's flying takes away only the figure for a delay in the air" {
  tab = open_ann([0, 12], 10, limits: [:longest_duty(13 * 60), :total(:flying, 28, 40 * 60)])
  expect verdict(tab, "Ann", 0) == "+3:00 length" and tab.count(cell("Ann", 0, part: ".hope")) == 0
  tab.click("Air delay")
  expect verdict(tab, "Ann", 0) == "≥0:00 28d flying"
  expect tab.texts(cell("Ann", 0, part: ".hope")) == ["3:00 if rest"]
}

test "a lower bound sets the color, and has the figure for rest under it" {
  tab = open_ann([0, 5], 3)
  expect verdict(tab, "Ann", 0) == "≥0:00 7d duty"
  expect tab.texts(cell("Ann", 0, part: ".hope")) == ["3:00 if rest"]
  expect tab.attribute(cell("Ann", 0, part: ".duty"), "class") == "duty is-tight"
  expect tab.has_text(
    css(".outlook"),
    "If the blank days are rest, it can absorb 3:00, and the first limit is then length of duty, on Mon 1 Mar.",
  )

  enter(tab, "Ann", 3, "off")
  expect verdict(tab, "Ann", 0) == "+3:00 length" and tab.count(css(".hope")) == 0
}

test "a second figure that no limit stops says what does" {
  tab = open_ann([0, 2], 1, limits: [])
  expect verdict(tab, "Ann", 0) == "≥6:00 blank day"
  expect tab.texts(css(".outlook p")) == [
    "Then it runs into a blank day. If the blank days are rest, it can absorb 13:59. No limit is reached before it would last a whole day.",
  ]
}

test "a cell with a second figure has as much room around its lines as any other" {
  tab = open_ann([0, 5], 3)
  for (day, last_line) in [(0, ".hope"), (5, ".tag")] {
    [tile, top, bottom] = [".duty", ".times", last_line].map(part => {
      tab.bounding_box(cell("Ann", day, part: part))
    }) else panic("there are three")

    expect top.y - tile.y >= 3.0 and tile.y + tile.height - bottom.y - bottom.height >= 3.0
    expect top.height >= 13.0
  }
}
