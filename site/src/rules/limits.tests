import ./helpers { duty, hour, line_of, unknown }

// Gives the verdict on the last duty, and its spare hours at best and at worst.
fn judged(limit: Limit, spans: [Span]) -> (Verdict, Int, Int) {
  at = spans.size - 1
  line = line_of(spans)
  reading = limit.reading(line, at)
  (reading.verdict(), reading.best.spare / 60, reading.worst.spare / 60)
}

test "a limit can be reached, but not passed by a minute" {
  limit = Limit.longest_duty(13 * 60)
  expect judged(limit, [duty(6, 19)]).0 == :within
  expect judged(limit, [Span { ..duty(6, 19), end: hour(19) + 1 }]).0 == :breach
}

test "rest has to match a long duty only if the limit says so" {
  spans = [duty(0, 14), duty(27, 30)]
  expect judged(:rest_between(12 * 60, false), spans) == (:within, 1, 1)
  expect judged(:rest_between(12 * 60, true), spans) == (:breach, -1, -1)
}

test "time that's unknown isn't rest" {
  expect judged(:rest_between(12 * 60, false), [duty(0, 8), unknown(24, 54), duty(54, 60)])
    == (:unknown, 34, -12)
  expect judged(:long_rest(7, 36 * 60), [unknown(-500, 0), duty(24, 32)]) == (:unknown, 124, -12)
}

test "a short duty on a blank day can take over the breach of a rest that has to match" {
  limit = Limit.rest_between(12 * 60, true)
  (long, hidden, next) = (duty(22, 38), duty(39, 40), duty(53, 60))
  expect judged(limit, [long, unknown(38, 53), next]).0 == :breach
  expect judged(limit, [long, hidden, next]) == (:within, 1, 1)
  expect judged(limit, [long, hidden]) == (:breach, -15, -15)
}

test "a total has the part of an old duty that's still in the window" {
  // The window is from hour 10 to hour 58, so it has 4 + 8 + 8 hours.
  spans = [duty(6, 14), duty(30, 38), duty(50, 58)]
  expect judged(:total(:duty, 2, 20 * 60), spans) == (:within, 0, 0)
  expect judged(:total(:duty, 2, 19 * 60), spans) == (:breach, -1, -1)
}

test "flying is judged by its fullest window, which may end before the release" {
  // The day up to hour 33 has 5 + 3 hours, but the day up to the release has only 3.
  expect judged(:total(:flying, 1, 7 * 60), [duty(6, 14, flying: 6), duty(30, 40, flying: 3)])
    == (:breach, -1, -1)
}

test "missing history leaves a total unknown only if it could matter" {
  spans = [unknown(-500, 0), duty(30, 38)]
  expect judged(:total(:duty, 2, 18 * 60), spans) == (:within, 10, 0)
  expect judged(:total(:duty, 2, 17 * 60), spans) == (:unknown, 9, -1)
  expect judged(:total(:duty, 2, 7 * 60), spans) == (:breach, -1, -11)
}

test "a long rest is cut off at the window's edge" {
  // The window begins at hour 12, in the middle of the only long rest.
  spans = [duty(-8, 0), duty(40, 50), duty(62, 70), duty(80, 84)]
  expect judged(:long_rest(3, 28 * 60), spans) == (:within, 0, 0)
  expect judged(:long_rest(3, 36 * 60), spans) == (:breach, -8, -8)
}
