import ./helpers { day_zero }
import ./roster { Roster }
import ./sample { sample_people }

fn mistake_in(text: Str) -> Text {
  _ = read_sheet(text) catch e { return e.message }
  "none"
}

fn with_ids(people: [Newcomer]) -> List<Person> {
  var roster = Roster {}
  roster.replace_people(people)
  roster.people
}

test "a roster reads back as it was written" {
  var people = sample_people(day_zero)
  people[0].name = "=Okafor, \"Amara\""
  expect read_sheet(write_sheet(with_ids(people), [day_zero + 90])) == people
}

test "semicolons, short rows and empty rows are all right" {
  people = read_sheet("name;role;2027-03-02;2027-03-01\nAda;Captain;off;0600-1400 5\n;;;\nBo\n")
  expect write_sheet(with_ids(people), [])
    == "\u{feff}Name,Role,2027-03-01,2027-03-02\r\nAda,Captain,0600-1400 5:00,off\r\nBo,,,\r\n"
}

test "a file that can't be used is explained" {
  expect mistake_in("").starts_with("Its first row")
  expect mistake_in("Name,Role,1/3/27") == "“1/3/27” isn't a date from 2000-01-01 to 2099-12-31."
  expect mistake_in("Name,Role,2027-03-01,2027-03-01") == "2027-03-01 has two columns."
  expect mistake_in("Name,Role,2027-03-01\n,Captain,off") == "Row 2 has no name."
  expect mistake_in("Name,Role\nAda,Captain,off") == "Ada has a cell with no date above it."
  expect mistake_in("Name,Role,2027-03-01\nAda,Captain,sick").starts_with("Ada, Mon 1 Mar: Type")
}

test "no text makes reading a file panic" (text: Text) {
  _ = mistake_in(text)
  _ = mistake_in("Name,Role,2027-03-01\n{text}")
}

test "a file with hours in a flight's name is refused, with the person and the day" {
  for cell in ["2:30 RC1 2:45 RC2", "2:30 + 2:45", "2:30 2h45", "2 1400Z-2300Z 3"] {
    expect mistake_in("Name,Role,2027-03-01\nAnn,Captain,0600-1000 {cell}")
      .starts_with("Ann, Mon 1 Mar: “")
  }
}

test "columns at the end are ignored if they're wholly empty, heading and all" {
  expect read_sheet("Name,Role,2027-03-01,,\nAnn,Captain,off,,")[0].schedule.entries
    == [:off(day_zero)]
  expect read_sheet("Name;Role; ;\nAnn;Captain;; ") == read_sheet("Name,Role\nAnn,Captain")
  expect mistake_in("Name,Role,2027-03-01,,\nAnn,Captain,off,off,")
    == "Ann has a cell with no date above it."
  expect mistake_in("Name,Role,,2027-03-01\nAnn,Captain,,off").starts_with("“” isn't a date")
}
