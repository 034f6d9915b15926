import ./helpers { day_zero, duty_between, hour, off, works }

const rules = [Limit.rest_between(12 * 60, false), Limit.total(:duty, 3, 24 * 60)]

// Tries to give the duty from 06:00 to 16:00 on day 0 to someone who had the three days before off.
fn offer(entries: List<Entry>, duty: Duty = duty_between(6, 16)) -> Schedule {
  with_cover(Schedule.of(entries + [off(-3), off(-2), off(-1)]), duty, rules)
}

test "a duty takes the place of a day off" {
  expect offer([off(0), works(30, 37)]).entries[3..] == [works(6, 16), works(30, 37)]
}

test "someone can take a second duty in a day, if they can rest between" {
  expect offer([works(0, 4)], duty: duty_between(16, 20)).duties().size == 2
  expect offer([works(0, 5)], duty: duty_between(16, 20)) fails Obstacle.limit(_, _)
}

test "a later duty that would break a limit rules someone out" {
  expect offer([off(0), works(30, 37), works(54, 61)]).duties().size == 3
  expect offer([off(0), works(30, 37), works(54, 62)]) fails Obstacle.limit(
    Span { start: 30_067_560, .. },
    _,
  )
}

test "missing history rules someone out" {
  expect with_cover(
    Schedule.of([off(-1), off(0)]),
    duty_between(6, 16),
    rules,
  ) fails Obstacle.limit(_, _)
}

test "nobody is offered who is working, on leave or not known to be free" {
  night = duty_between(22, 30)
  expect offer([works(15, 20)]) fails Obstacle.on_duty
  expect offer([:leave(day_zero)]) fails Obstacle.on_leave
  expect offer([off(0), :leave(day_zero + 1)], duty: night) fails Obstacle.on_leave
  expect offer([]) fails Obstacle.blank(20_878)
  expect offer([off(0)], duty: night) fails Obstacle.blank(20_879)
}

test "nobody is offered a duty in hours that are unknown, even with no limit on rest" {
  early = duty_between(6, 10)
  expect with_cover(Schedule.of([works(20, 22)]), early, []) fails Obstacle.blank(20_877)
  expect with_cover(Schedule.of([works(2, 4)]), early, []).duties().size == 2
  expect with_cover(Schedule.of([off(0)]), early, []) fails Obstacle.blank(20_877)
  expect with_cover(Schedule.of([off(-1), off(0)]), early, []).duties().size == 1
  expect with_cover(Schedule.of([off(-1), works(20, 22)]), early, []).duties().size == 2
}

test "a blank day matters before a later duty, but not before later leave" {
  expect offer([off(0), off(2), off(3), off(4), works(126, 130)]) fails Obstacle.blank(20_879)
  expect offer([off(0), :leave(day_zero + 40)]).duties().size == 1
}

test "giving a duty away leaves a day off, but never turns unknown hours into rest" {
  given = duty_between(6, 16)
  expect without(Schedule.of([off(-1), works(6, 16)]), given).entries == [off(-1), off(0)]
  after_blank = without(Schedule.of([works(6, 16), off(1)]), given)
  expect after_blank.entries == [off(0), off(1)]
  expect after_blank.timeline().spans[0] == Span.unknown(0, hour(24) - 2)
  expect without(Schedule.of([off(-1), works(6, 16), works(20, 22)]), given).entries
    == [off(-1), works(20, 22)]
}

test "losing a night duty from the record doesn't get someone offered" {
  // The night duty ends at 07:00 on day -1, which leaves 29 hours before noon on day 0.
  (night, days_off) = (works(-27, -17), [off(-3), off(-1), off(0)])
  (noon, limits) = (duty_between(12, 20), [Limit.long_rest(2, 36 * 60)])
  expect with_cover(Schedule.of(days_off + [night]), noon, limits) fails Obstacle.limit(_, _)
  expect with_cover(Schedule.of(days_off), noon, limits) fails Obstacle.limit(_, _)
}
