import ./helpers { blank_then_off, duty, duty_between, hour, off, unknown, works }
import ./schedule { Entry, Schedule }

const long_day = Limit.longest_duty(13 * 60)
const history: List<Entry> = [off(-3), off(-2), off(-1)]
const three_days = Limit.total(:duty, 3, 30 * 60)

// The outlook for the duty from 06:00 to 16:00 on day 0.
fn outlook_among(others: List<Entry>, limits: [Limit]) -> Outlook {
  outlook(Schedule.of(others + [works(6, 16)]).timeline(), duty_between(6, 16), :ground, limits)
}

fn slack_among(others: List<Entry>, limits: [Limit]) -> Slack {
  :within(slack, _) = outlook_among(others, limits) else panic("it isn't within its limits")
  slack
}

test "days that aren't planned yet don't shorten the last duty's slack" {
  expect slack_among([off(-1)], [Limit.longest_duty(20 * 60)])
    == Slack { minutes: 600, stop: :limit(:longest_duty(1200), duty(6, 16)) }
}

test "without its history, a duty is unknown, and its slack is only a hope" {
  expect outlook_among([], [long_day, three_days])
    is :unknown(Reading { limit: :total(:duty, 3, _), .. }, Slack { minutes: 180, .. })
}

test "a certain breach comes before anything that's unknown, and the deepest is named" {
  limits = [three_days, :longest_duty(9 * 60), :total(:duty, 1, 5 * 60)]
  expect outlook_among([], limits) is :breach(Reading { limit: :total(:duty, 1, _), .. })
}

test "slack that only a blank day cuts short isn't certain" {
  // The last window has 10 + 4 hours of duty, and the 47:58 that are unknown on days 1 and 2.
  others = [off(-3), off(-2), off(-1), off(2), works(72, 76)]
  limit = Limit.total(:duty, 3, 62 * 60 + 58)
  expect slack_among(others, [limit])
    == Slack { minutes: 60, stop: :limit(limit, duty(72, 76)), is_certain: false }
}

test "with no limits, slack ends at whatever comes next" {
  expect slack_among([works(20, 22)], []) == Slack { minutes: 240, stop: :next_duty }
  expect slack_among([works(54, 60)], [])
    == Slack { minutes: 480, stop: :blank_day, is_certain: false }
  expect slack_among([off(1), works(54, 60)], []) == Slack { minutes: 839, stop: :whole_day }
}

test "a duty that a blank day may hide needs its rest too" {
  // One could report at midnight, eight hours after the release.
  limit = Limit.rest_between(6 * 60, false)
  expect slack_among([off(-1), off(2), works(78, 84)], [limit])
    == Slack { minutes: 120, stop: :limit(limit, blank_then_off(1)), is_certain: false }
}

test "a hidden duty's window may have the delay, though no recorded duty's does" {
  // The four days to 23:58 on day 3 have 10 hours of duty, and 47:58 that are unknown.
  limit = Limit.total(:duty, 4, 58 * 60 + 58)
  expect slack_among(history + [off(1), off(3), off(4), works(126, 130)], [limit])
    == Slack { minutes: 60, stop: :limit(limit, blank_then_off(2)), is_certain: false }
}

test "blank days leave slack certain until the delay could reach their windows" {
  // The blank days are over the limit at worst, but their first window begins at hour 24.
  others = history + [off(1), off(2), off(3), works(200, 204)]
  expect slack_among(others, [long_day, three_days])
    == Slack { minutes: 180, stop: :limit(long_day, duty(6, 16)) }
  expect slack_among(others, [three_days])
    == Slack { minutes: 480, stop: :limit(three_days, unknown(96, 200)), is_certain: false }
}

test "a long rest that a blank day may have given leaves no slack that's sure" {
  // The only 36 hours that could be rest run from the release, through the blank day 1.
  limit = Limit.long_rest(3, 36 * 60)
  others = history + [works(53, 60)]
  expect slack_among(others, [limit])
    == Slack { minutes: 0, stop: :limit(limit, unknown(24, 53)), is_certain: false }
  expect slack_among(others + [off(1)], [limit])
    == Slack { minutes: 60, stop: :limit(limit, duty(53, 60)) }
  expect slack_among(others + [works(47, 48)], [limit]) is Slack { minutes: 0, .. }
}

test "a slack of 0:00 isn't certain if it rests on a blank day" {
  // With day 1 off, the later duty has just its 36 hours. With day 1 worked, it's short anyway.
  limit = Limit.long_rest(3, 36 * 60)
  others = history + [works(52, 60)]
  expect slack_among(others, [limit]) is Slack { minutes: 0, is_certain: false, .. }
  expect slack_among(others + [works(24, 26)], [limit]) is Slack { minutes: 480, .. }
}

test "losing a night duty from the record doesn't turn its morning into rest" {
  // The night duty ends at 07:00 on day -1, which leaves 23 hours before the report.
  (night, days_off) = (works(-27, -17), [off(-3), off(-1)])
  limits = [Limit.long_rest(2, 30 * 60)]
  expect outlook_among(days_off + [night], limits) is :breach(_)
  expect outlook_among(days_off, limits) is :unknown(_, _)
}

// Ten hours from 08:00, with six of flying.
fn flight_on(day: Int) -> Duty {
  Duty { report: hour(24 * day + 8), release: hour(24 * day + 18), flying: 360 }
}

// The outlook for a flight on day 0, when every other day is off but for one more duty and a blank.
fn outlook_before(blank: Int, later: Duty, limits: [Limit], kind: DelayKind = :ground) -> Outlook {
  var entries: List<Entry> = [:duty(flight_on(0)), :duty(later)]
  for day in -30..=35 {
    if day != 0 and day != blank and off(day).day() != later.day() { entries.push(off(day)) }
  }

  outlook(Schedule.of(entries).timeline(), flight_on(0), kind, limits)
}

const month_flying = Limit.total(:flying, 28, 40 * 60)
const by_length = Slack { minutes: 180, stop: :limit(long_day, flight_on(0).span()) }

test "a blank day's flying stops a delay in the air, but not one on the ground" {
  limits = [long_day, month_flying]
  expect outlook_before(10, flight_on(12), limits) == :within(by_length, by_length)
  expect outlook_before(10, flight_on(12), limits, kind: :air) == :within(
    Slack { minutes: 0, stop: :limit(month_flying, blank_then_off(10)), is_certain: false },
    by_length,
  )
}

test "a blank day's flying stops a ground delay once its last window begins after the report" {
  // Day 27 is blank, and its unknown time lasts until the next day's report.
  for (minutes_later, is_certain) in [(0, true), (1, false)] {
    next = Duty { ..flight_on(28), report: flight_on(28).report + minutes_later, flying: 0 }
    :within(slack, _) = outlook_before(27, next, [long_day, :total(:flying, 28, 30 * 60)])
      else panic("day 0 has its history")
    expect (slack.minutes, slack.is_certain) == (if is_certain { 180 } else { 0 }, is_certain)
  }
}

test "a blank day's flying still counts in a later window that cuts the duty" {
  // Day 28's fullest window begins at 14:00 on day 0. A later release puts more flying in it, and
  // if day 10 was flown, it may be at its limit already.
  expect outlook_before(10, flight_on(28), [long_day, month_flying]) == :within(
    Slack { minutes: 0, stop: :limit(month_flying, flight_on(28).span()), is_certain: false },
    by_length,
  )
}
