// A rolling total as a line through time, for drawing.
import ./clock { Minute, Minutes, minutes_a_day }
import ./limits { Limit, WindowDays, days_up_to }
import ./rest { Stretch }
import ./timeline { Timeline, Work, work_in }

// A limit on a total, which is the kind that has a window to slide.
pub data Rolling { work: Work, days: WindowDays, most: Minutes }

pub fn rolling_limits(limits: [Limit]) -> List<Rolling> {
  limits.filter_map(limit => if limit is :total(work, days, most) {
    Rolling { work, days, most }
  } else {
    none
  })
}

// The window that ends at `end` has `known` minutes of work, and might have as many as `possible`.
pub data Point { end: Minute, known: Minutes, possible: Minutes }

pub fn Rolling.point(self, line: Timeline, end: Minute) -> Point {
  spec from = max(0, end - @days * 1440)
  claim result.end == end and result.possible == work_in(line.spans, @work, from, end)
  claim result.known == work_in(line.spans.filter(span => span.is_known), @work, from, end)

  window = days_up_to(end, @days)
  Point {
    end,
    known: line.known().total(@work, window.from, end),
    possible: line.total(@work, window.from, end),
  }
}

// The total changes pace only when work starts or stops entering or leaving the window. So straight
// lines between these points are exact.
pub fn Rolling.corners(self, line: Timeline, shown: Stretch) -> List<Point> {
  length = @days * minutes_a_day
  var ends = Set.of([Int(shown.from), shown.to])
  for span in line.spans {
    leaves = span.end + length
    for end in [Int(span.start), span.peak(@work), leaves - span.amount(@work), leaves] {
      if shown.from < end < shown.to { ends.add(end) }
    }
  }

  var points = List<Point>()
  for end in ends { points.push(@point(line, end)) }
  points.sorted_by(point => point.end)
}

// How near the known total comes to the limit, where 1 is right at it.
pub fn Rolling.nearness(self, line: Timeline, shown: Stretch) -> F64 {
  highest = @corners(line, shown).map(point => point.known).max() else 0
  F64(highest) / F64(max(1, @most))
}
