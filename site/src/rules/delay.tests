import ./helpers { duty_between, off, works }

const rules = [Limit.rest_between(12 * 60, false), Limit.total(:duty, 3, 26 * 60)]
const today = duty_between(6, 16)

fn week() -> Schedule {
  Schedule.of([off(-3), off(-2), off(-1), works(6, 16), works(30, 38), works(54, 61)])
}

// Each harmed duty's hour of report, and how many minutes it's over each limit by.
fn harmed_by(minutes: Minutes) -> List<(Int, List<Int>)> {
  late = with_delay(week(), today, minutes, :ground) else panic("the delay fits")
  harms(week(), late, rules).map(harm => {
    ((harm.duty.report - today.report) / 60 + 6, harm.readings.map(reading => -reading.best.spare))
  })
}

test "a longer delay reaches more duties" {
  expect harmed_by(60) == []
  expect harmed_by(61) == [(54, [1])]
  expect harmed_by(150) == [(30, [30]), (54, [90])]
}

test "a duty can't be delayed past what there's room for" {
  expect longest_delay(week(), today) == 839
  expect with_delay(week(), today, 840, :ground) is none
  expect longest_delay(Schedule.of([works(6, 16), works(18, 20)]), today) == 120
}

test "a duty that has gone can't be delayed" {
  expect with_delay(week(), duty_between(6, 15), 10, :ground) is none
}

test "a delay in the air is flown" {
  expect late_by(today, 20, :air) == Duty { ..today, release: today.release + 20, flying: 20 }
  expect late_by(today, 20, :ground).flying == 0
}
