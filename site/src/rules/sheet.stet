// The grid as a CSV file: a name, a role, and then a column for each date.
import csv
import time
import unicode
import ./clock { Day, date_of }
import ./notation { Mistake, write_cell }
import ./roster { Newcomer, Person, schedule_with }
import ./schedule { Schedule }

// There's a column for each day that anyone has an entry on, and for each of `also`.
pub fn write_sheet(people: [Person], also: [Day]) -> Text {
  var used = Set.of(also)
  for person in people {
    for entry in person.schedule.entries { used.add(entry.day()) }
  }

  var days = List<Day>()
  for day in used { days.push(day) }
  days.sort()

  var out = csv.Writer.for_people(',')
  out.write_row([Text("Name"), "Role"] + days.map(day => "{date_of(day)}"))
  for person in people {
    out.write_row([person.name, person.role] + days.map(day => write_cell(person.schedule.on(day))))
  }

  // Excel needs this mark to read accents.
  "\u{feff}{out.take_text()}"
}

// A person's row of the file, whose cells haven't been read yet.
data Line { name: Text, role: Text, cells: List<(Day, Text)> = [] }

pub fn read_sheet(text: Str) -> List<Newcomer> fails Mistake {
  rows = csv.rows(text, csv.guess_separator(text)) catch error {
    fail Mistake { message: "It isn't CSV: {error}." }
  }

  days = read_header(rows.first() else [])
  var lines = List<Line>()
  for at, row in rows {
    if at == 0 or row.all(cell => cell.is_blank()) { continue }
    (name, role) = (plain(row[0]), plain(row.get(1) else ""))
    if name.is_empty() { fail Mistake { message: "Row {at + 1} has no name." } }
    var line = Line { name, role }
    for column in 2..row.size {
      if row[column].is_blank() { continue }
      day = days.get(column - 2)
        else fail Mistake { message: "{name} has a cell with no date above it." }
      line.cells.push((day, row[column]))
    }

    lines.push(line)
  }

  lines.map(line => {
    schedule = schedule_with(Schedule(), line.cells, line.name)
    Newcomer { name: line.name, role: line.role, schedule }
  })
}

fn plain(cell: Str) -> Text { unicode.trim(csv.unescape_formula(cell)) }

fn read_header(header: [Text]) -> List<Day> fails Mistake {
  if header.size < 2 or header[..2].map(cell => cell.trim().lower_ascii()) != ["name", "role"] {
    fail Mistake {
      message: "Its first row has to be Name, Role, and then dates such as 2027-03-01.",
    }
  }

  // A spreadsheet may add empty columns at the end.
  var dates = header[2..]
  while dates.last()?.is_blank() else false { dates = dates[..dates.size - 1] }

  var days = List<Day>()
  for cell in dates {
    day = read_day(cell)
      else fail Mistake { message: "“{cell}” isn't a date from 2000-01-01 to 2099-12-31." }
    if days.has(day) { fail Mistake { message: "{cell} has two columns." } }
    days.push(day)
  }

  days
}

fn read_day(cell: Str) -> Day? { Day.of((try time.Date.parse(cell.trim())).day_number()) }
