import ./drawn { Shift, duty_of }
import ./helpers { day_zero, hour }

fn typed(text: Str) -> List<Entry> { read_cell(day_zero, text) }

fn mistake_in(text: Str) -> Text {
  _ = typed(text) catch e { return e.message }
  "none"
}

test "a duty can be typed in several ways" {
  duty = Duty { report: hour(6), release: hour(14) + 30, flying: 375, flight: "LHR-FAO 2" }
  for times in ["0600-1430", "6:00 - 14:30", "600 1430", " 6–14h30"] {
    expect typed("{times} 6:15 LHR-FAO  2") == [:duty(duty)]
  }
}

test "a release before the report is on the next day" {
  expect typed("2200-0600 5") == [:duty(Duty { report: hour(22), release: hour(30), flying: 300 })]
}

test "a day can be off, on leave, blank or have two duties" {
  expect typed("OFF") == [:off(day_zero)] and typed("l") == [:leave(day_zero)]
  expect typed(" ") == []
  expect write_cell(typed("1-5 0 Sim;20-23 2;")) == "0100-0500 0:00 Sim; 2000-2300 2:00"
}

test "each mistake gets its own sentence" {
  expect mistake_in("sick").starts_with("Type the report")
  expect mistake_in("0600-2500 4") == "“2500” isn't a time from 0000 to 2359."
  expect mistake_in("0600-0600 4") == "The release can't be the same time as the report."
  expect mistake_in("0600-1400").starts_with("Add the flying hours")
  expect mistake_in("0600-1400 8:01") == "8:01 of flying won't fit in a duty of 8:00."
}

test "a flight's number isn't mistaken for its flying hours" {
  expect mistake_in("0600-1400 204") == "204:00 of flying won't fit in a duty of 8:00."
}

test "any duty reads back as it's written" (report: u16, length: u16, flying: u16) {
  start = hour(0) + report % 1440
  minutes = 1 + length % 1439
  entry = Entry.duty(Duty {
    report: start,
    release: start + minutes,
    flying: flying % (minutes + 1),
    flight: "RC1",
  })

  expect typed(write_cell([entry])) == [entry]
}

test "any text is either read or explained" (text: Text) {
  entries = typed(text) catch _ { return }
  expect typed(write_cell(entries)) == entries
}

test "a second duty isn't taken for the first one's flight" {
  expect mistake_in("0600-1000 2 RC1, 1400-2300 3 RC2").contains("semicolon")
  expect mistake_in("0600-1000 2\n1400-2300 3").contains("semicolon")
}

test "the minutes of a duty's flying aren't taken for its flight" {
  expect mistake_in("0600-1400 5h 30m").contains("5:30")
}

// Ways that a person or a spreadsheet might write a duty. Some aren't the page's own.
fn spellings(duty: Duty) -> List<Text> {
  (from, to) = (time_text(duty.report), time_text(duty.release))
  (hours, minutes) = (duty.flying / 60, (duty.flying % 60).zero_pad(2))
  var found = List<Text>()
  for times in ["{from}-{to}", "{from} {to}", "{from[..2]}:{from[2..]} – {to[..2]}:{to[2..]}"] {
    for between in [":", "h", "h ", " ", ": ", " :", " h ", " hrs "] {
      for unit in ["", "m", " min"] { found.push("{times} {hours}{between}{minutes}{unit}") }
    }
  }

  found
}

fn hours_in(entries: [Entry]) -> List<Duty> {
  entries.filter_map(entry => entry.as_duty()).map(duty => Duty { ..duty, flight: "" })
}

test "a cell is refused, or has every minute that was written in it" (
  first: Shift,
  second: Shift,
  style: u8,
) {
  duties = [duty_of(0, first), duty_of(0, second)][..each(1, 2)]
  flight = each("", " RC204", " LHR-FAO 2")
  texts = duties.map(duty => {
    ways = spellings(duty)
    "{ways[style % ways.size]}{flight}"
  })

  entries = typed(texts.join(each(";", ",", ", ", " ", "\n", "/", " + ", " then "))) catch _ {
    return
  }

  expect hours_in(entries) == duties
}

test "ordinary names of flights are still read" {
  for flight in [
    "RC204 RC205", "RC204-205", "204/205", "1204", "A320-200", "LHR-FAO-LHR", "Sim 2",
  ] {
    expect typed("0600-1400 5 {flight}")[0].as_duty()?.flight == flight
  }

  expect typed("0600-1400 5:00 30")[0].as_duty()?.flight == "30"
}

test "a second sector's flying isn't taken for the flight's name" {
  for rest in ["RC1 2:45 RC2", "+ 2:45", "2h45"] {
    expect mistake_in("0600-1400 2:30 {rest}").contains("Add the flying up")
  }
}

test "a second duty whose times have a Z isn't taken for the flight's name" {
  expect mistake_in("0600-1000 2 1400Z-2300Z 3").contains("semicolon")
}

test "a Z after its times never changes whether a name is refused" (second: Shift, style: u8) {
  duty = duty_of(0, second)
  (zone, between) = (each("Z", "z", " Z"), each("-", " - ", " ", "/"))
  times = [time_text(duty.report), time_text(duty.release)].map(time => {
    [time, "{time[..2]}:{time[2..]}", "{time[..2]}h{time[2..]}"][style % 3]
  })

  flying = each("", " 3")
  plain = "0600-1000 2:00 RC1 {times[0]}{between}{times[1]}{flying}"
  zoned = "0600-1000 2:00 RC1 {times[0]}{each("", zone)}{between}{times[1]}{zone}{flying}"
  expect mistake_in(zoned).replace(zone, "") == mistake_in(plain).replace(zone, "")
}

type Sector = Int where 1 <= it <= 600

test "a cell with a second sector's flying is refused, however that's written" (
  first: Sector,
  second: Sector,
  style: u8,
) {
  (hours, minutes) = (second / 60, (second % 60).zero_pad(2))
  ways = [
    "{hours}:{minutes}", "{hours.zero_pad(2)}:{minutes}", "{hours}:{minutes}:00",
    "{hours}:{minutes}h", "{hours}:{minutes}hrs", "{hours}:{minutes}Z", "{hours}h{minutes}",
    "{hours}H{minutes}", "{hours}hr{minutes}", "{hours}h{second % 60}m", "{hours}hrs{minutes}mins",
    "{hours}h {minutes}m", "{hours} hours {second % 60} minutes",
  ]

  (before, after) = each(
    (" ", ""),
    ("+", ""),
    (" + ", ""),
    (" RC1 ", " RC2"),
    (" RC1,", ",RC2"),
    (" RC1 (", ")"),
    (" RC1 RC2:", ""),
    ("\n", "."),
  )

  text = "0000-2300 {hours_text(first)}{before}{ways[style % ways.size]}{after}"
  expect typed(text) fails Mistake { .. }
}

test "a name's numbers aren't taken for hours unless they're written as hours and minutes" {
  for flight in [
    "RC 204", "6E204/205 LGW-AGP", "Sim 2", "6H204", "6H 45", "9H75", "LH45", "5Z 204", "RC1 1400Z",
  ] {
    expect typed("0600-1400 5:15 {flight}")[0].as_duty()?.flight == flight
  }

  expect typed("0600-1400 0 Sim 2")[0].as_duty()?.flight == "Sim 2"
  expect typed("0600-1400 5 5Z 204")[0].as_duty()?.flight == "5Z 204"
}
