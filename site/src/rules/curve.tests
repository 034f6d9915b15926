import ./helpers { duty, hour, line_of, unknown }

const shown = Stretch { from: hour(0), to: hour(72) }

test "a duty climbs into the window, and leaves it a day later" {
  corners = Rolling { work: :duty, days: 1, most: 0 }.corners(line_of([duty(6, 14)]), shown)
  expect corners.map(point => ((point.end - hour(0)) / 60, point.known / 60))
    == [(0, 0), (6, 0), (14, 8), (30, 8), (38, 0), (72, 0)]
}

test "every minute lies on the straight line between two corners" (work: Work) {
  line = line_of([
    unknown(-90, -3),
    duty(-2, 9, flying: 4),
    duty(20, 31, flying: 9),
    unknown(31, 60),
    duty(60, 66),
  ])
  rolling = Rolling { work, days: 1, most: 0 }
  corners = rolling.corners(line, shown)
  for at in 1..corners.size {
    (left, right) = (corners[at - 1], corners[at])
    for end in left.end..right.end {
      (point, gone, width) = (rolling.point(line, end), end - left.end, right.end - left.end)
      expect (point.known - left.known) * width == (right.known - left.known) * gone
      expect (point.possible - left.possible) * width == (right.possible - left.possible) * gone
    }
  }
}
