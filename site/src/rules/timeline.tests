import ./helpers { line_of }

// From 22:00 to 06:00, with five hours in the air.
const night = Span { start: 1320, end: 1800, flying: 300, is_known: true }

test "a duty across midnight is shared between its days" {
  line = line_of([night])
  expect line.total(:duty, 0, 1440) == 120
  expect line.total(:duty, 1440, 2880) == 360
}

test "a window's edge cuts a duty to the minute" {
  line = line_of([night])
  expect line.total(:duty, 1799, 3000) == 1
  expect line.total(:duty, 1800, 3000) == 0
  expect line.total(:duty, 1400, 1407) == 7
}

test "a window gets as much of a duty's flying as could fit in it" {
  line = line_of([night])
  expect line.total(:flying, 0, 1440) == 120
  expect line.total(:flying, 1440, 2880) == 300
}

test "unknown time counts as work, unless only what's known is asked for" {
  line = line_of([Span.unknown(0, 1000), night])
  expect line.total(:flying, 900, 2000) == 400
  expect line.known().total(:flying, 900, 2000) == 300
}
