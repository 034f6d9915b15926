import ./helpers { duty, line_of, unknown }

const long_day = Limit.longest_duty(13 * 60)
const night_off = Limit.rest_between(12 * 60, true)

fn first_margin(spans: [Span], limits: [Limit], kind: DelayKind = :ground) -> Margin {
  margin(line_of(spans), 0, kind, limits)
}

test "the nearest limit is the one that's named" {
  expect first_margin([duty(6, 16), duty(32, 40)], [night_off, long_day])
    == Margin { minutes: 180, first: Check { at: 0, limit: long_day } }
  expect first_margin([duty(6, 16), duty(30, 40)], [long_day, night_off])
    == Margin { minutes: 120, first: Check { at: 1, limit: night_off } }
}

test "a delay counts twice against a rest that has to match the duty" {
  // There are 16 hours of rest after 12 of duty. Two hours later, both are 14.
  expect first_margin([duty(6, 18), duty(34, 40)], [night_off]).minutes == 120
}

test "a duty next week can set today's margin" {
  fortnight = Limit.total(:duty, 14, 30 * 60 + 25)
  expect first_margin([duty(6, 16), duty(102, 112), duty(222, 232)], [long_day, fortnight])
    == Margin { minutes: 25, first: Check { at: 2, limit: fortnight } }
}

test "a delay can push a duty into a window that it was outside" {
  // The last duty's window begins at hour 18, two hours after the first release.
  two_days = Limit.total(:duty, 2, 17 * 60)
  expect first_margin([duty(6, 16), duty(34, 42), duty(58, 66)], [two_days]).minutes == 0
  expect first_margin([duty(10, 16), duty(34, 42), duty(58, 66)], [two_days]).minutes == 180
}

test "only a delay in the air adds to the flying" {
  flying = Limit.total(:flying, 7, 7 * 60)
  spans = [duty(6, 14, flying: 6)]
  expect first_margin(spans, [long_day, flying], kind: :air).minutes == 60
  expect first_margin(spans, [long_day, flying], kind: :ground).minutes == 300
}

test "a later breach takes the margin only if the delay would deepen it" {
  spans = [duty(6, 16), duty(102, 120)]
  expect first_margin(spans, [long_day]).minutes == 180
  expect first_margin(spans, [Limit.total(:duty, 7, 20 * 60)]).minutes == 0
}

test "with no limit in reach, a duty can grow until it meets something" {
  expect first_margin([duty(6, 16), unknown(24, 54), duty(54, 60)], [])
    == Margin { minutes: 480, first: none }
  expect first_margin([duty(6, 16)], []) == Margin { minutes: 839, first: none }
}
