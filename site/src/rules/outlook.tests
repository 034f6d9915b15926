import ./helpers { duty, duty_between, off, works }
import ./schedule { Entry, Schedule }

const long_day = Limit.longest_duty(13 * 60)
const three_days = Limit.total(:duty, 3, 30 * 60)

// The outlook for the duty from 06:00 to 16:00 on day 0.
fn outlook_among(others: List<Entry>, limits: [Limit]) -> Outlook {
  outlook(Schedule.of(others + [works(6, 16)]).timeline(), duty_between(6, 16), :ground, limits)
}

test "days that aren't planned yet don't shorten the last duty's slack" {
  expect outlook_among([off(-1)], [Limit.longest_duty(20 * 60)])
    == :within(Slack { minutes: 600, stop: :limit(:longest_duty(1200), duty(6, 16)) })
}

test "without its history, a duty is unknown, and its slack is only a hope" {
  expect outlook_among([], [long_day, three_days])
    is :unknown(Reading { limit: :total(:duty, 3, _), .. }, Slack { minutes: 180, .. })
}

test "a certain breach comes before anything that's unknown, and the deepest is named" {
  limits = [three_days, :longest_duty(9 * 60), :total(:duty, 1, 5 * 60)]
  expect outlook_among([], limits) is :breach(Reading { limit: :total(:duty, 1, _), .. })
}

test "slack that only a blank day cuts short isn't certain" {
  // The last window has 10 + 4 hours of duty, and the 24 unknown hours of day 1.
  others = [off(-3), off(-2), off(-1), off(2), works(72, 76)]
  limit = Limit.total(:duty, 3, 39 * 60)
  expect outlook_among(others, [limit])
    == :within(Slack { minutes: 60, stop: :limit(limit, duty(72, 76)), is_certain: false })
}

test "with no limits, slack ends at whatever comes next" {
  expect outlook_among([works(20, 22)], []) == :within(Slack { minutes: 240, stop: :next_duty })
  expect outlook_among([works(54, 60)], [])
    == :within(Slack { minutes: 480, stop: :blank_day, is_certain: false })
  expect outlook_among([off(1), works(54, 60)], [])
    == :within(Slack { minutes: 839, stop: :whole_day })
}

test "slack stops before a later duty that's unknown would become a certain breach" {
  // The only 36 hours that could be rest run from the release, through the blank day 1.
  limit = Limit.long_rest(3, 36 * 60)
  expect outlook_among([off(-2), off(-1), works(53, 60)], [limit])
    == :within(Slack { minutes: 60, stop: :limit(limit, duty(53, 60)) })
}
