import ./helpers { day_zero, hour }

fn typed(text: Str) -> List<Entry> { read_cell(day_zero, text) }

fn mistake_in(text: Str) -> Text {
  _ = typed(text) catch e { return e.message }
  "none"
}

test "a duty can be typed in several ways" {
  duty = Duty { report: hour(6), release: hour(14) + 30, flying: 375, flight: "LHR-FAO 2" }
  for times in ["0600-1430", "6:00 - 14:30", "600 1430", " 6–14h30"] {
    expect typed("{times} 6:15 LHR-FAO  2") == [:duty(duty)]
  }
}

test "a release before the report is on the next day" {
  expect typed("2200-0600 5") == [:duty(Duty { report: hour(22), release: hour(30), flying: 300 })]
}

test "a day can be off, on leave, blank or have two duties" {
  expect typed("OFF") == [:off(day_zero)] and typed("l") == [:leave(day_zero)]
  expect typed(" ") == []
  expect write_cell(typed("1-5 0 Sim;20-23 2;")) == "0100-0500 0:00 Sim; 2000-2300 2:00"
}

test "each mistake gets its own sentence" {
  expect mistake_in("sick").starts_with("Type the report")
  expect mistake_in("0600-2500 4") == "“2500” isn't a time from 0000 to 2359."
  expect mistake_in("0600-0600 4") == "The release can't be the same time as the report."
  expect mistake_in("0600-1400").starts_with("Add the flying hours")
  expect mistake_in("0600-1400 8:01") == "8:01 of flying won't fit in a duty of 8:00."
}

test "a flight's number isn't mistaken for its flying hours" {
  expect mistake_in("0600-1400 204") == "204:00 of flying won't fit in a duty of 8:00."
}

test "any duty reads back as it's written" (report: u16, length: u16, flying: u16) {
  start = hour(0) + report % 1440
  minutes = 1 + length % 1439
  entry = Entry.duty(Duty {
    report: start,
    release: start + minutes,
    flying: flying % (minutes + 1),
    flight: "RC1",
  })

  expect typed(write_cell([entry])) == [entry]
}

test "any text is either read or explained" (text: Text) {
  entries = typed(text) catch _ { return }
  expect typed(write_cell(entries)) == entries
}

test "a second duty isn't taken for the first one's flight" {
  expect mistake_in("0600-1000 2 RC1, 1400-2300 3 RC2").contains("semicolon")
  expect mistake_in("0600-1000 2\n1400-2300 3").contains("semicolon")
}

test "nor are the minutes of its flying" { expect mistake_in("0600-1400 5h 30m").contains("5:30") }
