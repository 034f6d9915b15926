expect "{date_of(first_day)} {date_of(last_day)}" == "2000-01-01 2099-12-31"
expect moment_text(midnight(first_day) + 1439) == "Sat 1 Jan at 23:59"
expect moment_text(midnight(first_day) + 1440) == "Sun 2 Jan at 00:00"
expect hours_text(190 * 60 + 5) == "190:05"

test "a time can be written in several ways" {
  for text in ["0615", "615", "6:15", "06:15", "6h15", "6H15"] { expect parse_time(text) == 375 }
  for text in ["6", "06", "6h", "0600"] { expect parse_time(text) == 360 }
}

test "what isn't plainly a time is refused" {
  for text in ["", "2400", "0660", "6.30", "6,5", "6:5", "-6", "+6", ":15", "6:15:00", "six"] {
    expect parse_time(text) is none
  }
}

test "hours without a colon are whole hours" {
  expect parse_hours("190") == 190 * 60
  expect parse_hours("99999999999999999999") is none
}

test "every time of day reads back as it's written" {
  for minute in 0..minutes_a_day {
    expect parse_time(time_text(minute)) == minute
    expect parse_hours(hours_text(minute)) == minute
  }
}
