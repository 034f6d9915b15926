import ./helpers { blank_then_off, day_zero, duty, hour, off, unknown, works }

// Leaves out the unknown stretches before the first entry and after the last.
fn middle_of(entries: List<Entry>) -> List<Span> {
  spans = Schedule.of(entries).timeline().spans
  spans[1..spans.size - 1]
}

test "with no entries, all of time is unknown" {
  expect Schedule().timeline().spans == [Span.unknown(0, end_of_time)]
}

test "history is unknown right up to the first report" {
  expect Schedule.of([works(6, 14)]).timeline().spans
    == [Span.unknown(0, hour(6)), duty(6, 14), Span.unknown(hour(24), end_of_time)]
}

test "after a blank day, a day off is unknown for as long as a night duty could last" {
  expect middle_of([works(6, 14), off(2), works(78, 86)])
    == [duty(6, 14), blank_then_off(1), duty(78, 86)]
}

test "a blank day is unknown from a night duty's release to the next report" {
  expect middle_of([works(22, 30), works(57, 60)]) == [duty(22, 30), unknown(30, 57), duty(57, 60)]
}

test "entries are put in order, and two duties can share a day" {
  expect middle_of([works(20, 23), off(1), works(1, 5)]) == [duty(1, 5), duty(20, 23)]
}

test "duties can't overlap, even across midnight" {
  expect Schedule.of([works(22, 31), works(30, 35)]) fails Clash { day: day_zero + 1 }
  expect Schedule.of([works(22, 30), works(30, 35)]).duties().size == 2
}

test "a day can't be both worked and off" {
  expect Schedule.of([works(6, 14), off(0)]) fails Clash { day: day_zero }
}

test "replacing days leaves the others alone" {
  schedule = Schedule.of([works(6, 14), off(1), off(2)])
  expect schedule.with_days([day_zero, day_zero + 1], [off(0)]).entries == [off(0), off(2)]
}
