// The limits that a planner supplies, and how one duty measures up to each.
import json { Json }
import ./clock { Minute, Minutes, minutes_a_day }
import ./rest { Stretch, is_rest, longest_rest }
import ./timeline { Span, Timeline, Work, window_start, work_in }

pub type WindowDays = Int where 1 <= it <= 366, "must be from 1 to 366 days"

pub type Limit =
  | longest_duty(most: Minutes)
  // With `matches_duty`, the rest also has to be as long as the duty before it.
  | rest_between(least: Minutes, matches_duty: Bool)
  | total(work: Work, days: WindowDays, most: Minutes)
  // An unbroken rest, somewhere in the days that lead up to each release.
  | long_rest(days: WindowDays, least: Minutes)

pub Limit is Json

// A ceiling limits work. The others ask for rest.
pub fn Limit.is_ceiling(self) -> Bool { self is :longest_duty(_) | :total(_, _, _) }

// What a limit measured, and the figure that it's held to. `spare` is negative if that's broken.
pub data Gauge { value: Minutes, bound: Minutes, spare: Int }

fn at_most(bound: Minutes, value: Minutes) -> Gauge { Gauge { value, bound, spare: bound - value } }

fn at_least(bound: Minutes, value: Minutes) -> Gauge {
  Gauge { value, bound, spare: value - bound }
}

pub fn days_up_to(end: Minute, days: WindowDays) -> Stretch {
  Stretch { from: window_start(end, days * minutes_a_day), to: end }
}

// How long a rest has to be after this span. An unknown one may have ended with the longest of
// duties.
fn rest_owed(span: Span, least: Minutes, matches_duty: Bool) -> Minutes {
  if not matches_duty { return least }
  max(least, if span.is_known { span.amount(:duty) } else { minutes_a_day })
}

// Measures the duty at a position on the line. Every unknown stretch on it counts as work.
pub fn Limit.gauge(self, line: Timeline, at: Size) -> Gauge {
  require at < line.spans.size

  duty = line.spans[at]
  match self {
    :longest_duty(most) => at_most(most, duty.amount(:duty))
    :rest_between(least, matches_duty) => {
      if at == 0 { return at_least(least, duty.start) }
      previous = line.spans[at - 1]
      at_least(rest_owed(previous, least, matches_duty), duty.start - previous.end)
    }
    :total(work, days, most) => {
      window = days_up_to(duty.peak(work), days)
      at_most(most, line.total(work, window.from, window.to))
    }
    :long_rest(days, least) =>
      at_least(least, longest_rest(line, days_up_to(duty.end, days)).length())
  }
}

// What it means for a duty to keep a limit, in the planner's terms and with no shortcuts.
pub spec fn keeps(spans: [Span], at: Size, limit: Limit) -> Bool {
  require at < spans.size

  duty = spans[at]
  match limit {
    :longest_duty(most) => duty.end - duty.start <= most
    :rest_between(least, matches_duty) => {
      if at == 0 { return least <= duty.start }
      previous = spans[at - 1]
      worked = if previous.is_known { previous.end - previous.start } else { 1440 }
      is_rest(spans, duty.start - least, duty.start)
        and (not matches_duty or previous.end + worked <= duty.start)
    }
    :total(work, days, most) => every end: Minute {
      if duty.start <= end <= duty.end {
        work_in(spans, work, max(0, end - days * 1440), end) <= most
      }
    }
    :long_rest(days, least) => any rest: Stretch {
      duty.end - days * 1440 <= rest.from
        and rest.to <= duty.end
        and rest.to - rest.from >= least
        and is_rest(spans, rest.from, rest.to)
    }
  }
}

// From best to worst.
pub type Verdict = within | unknown | breach

// `best` takes every unknown stretch as rest, and `worst` takes it as work.
pub data Reading { limit: Limit, best: Gauge, worst: Gauge }

pub fn Reading.verdict(self) -> Verdict {
  if @worst.spare >= 0 { :within } else if @best.spare >= 0 { :unknown } else { :breach }
}

pub fn is_duty(line: Timeline, at: Size) -> Bool {
  at < line.spans.size and line.spans[at].is_known
}

pub fn Limit.reading(self, line: Timeline, at: Size) -> Reading {
  proved require is_duty(line, at)
  claim result.limit == self
  claim (result.verdict() is :within) == keeps(line.spans, at, self)

  // A breach never hides behind "unknown", which is only for a limit that rest would save.
  claim every place, span in line.known().spans {
    if span == line.spans[at] and result.verdict() is not :within {
      (result.verdict() is :unknown) == keeps(line.known().spans, place, self)
    }
  }

  proof gauge_is_right(line, at, self)
  known = line.known()
  known_at = known.spans.find(line.spans[at]) else panic("a duty is known")
  Reading { limit: self, best: @gauge(known, known_at), worst: @gauge(line, at) }
}

pub proof fn gauge_is_right(line: Timeline, at: Size, limit: Limit) {
  require is_duty(line, at)
  claim (limit.gauge(line, at).spare >= 0) == keeps(line.spans, at, limit)

  if limit is :total(work, days, _) {
    prove every end: Minute {
      if line.spans[at].start <= end <= line.spans[at].end {
        work_in(line.spans, work, max(0, end - days * 1440), end) <= limit.gauge(line, at).value
      }
    } by {
      timeline.peak_is_highest(line, at, work, days * 1440, end)
    }
  }
}

spec fn with_figure(limit: Limit, figure: Minutes) -> Limit {
  match limit {
    :longest_duty(_) => :longest_duty(figure)
    :rest_between(_, _) => :rest_between(figure, false)
    :total(work, days, _) => :total(work, days, figure)
    :long_rest(days, _) => :long_rest(days, figure)
  }
}

// What's measured is exact to the minute, since it's the strictest figure that the limit could have
// and still be kept. What's spare or over is its distance from the figure that applies.
pub proof fn gauge_is_exact(line: Timeline, at: Size, limit: Limit, figure: Minutes) {
  require is_duty(line, at)

  spec gauge = limit.gauge(line, at)
  spec is_most = limit is :longest_duty(_) | :total(_, _, _)

  claim keeps(line.spans, at, with_figure(limit, figure))
    == if is_most { figure >= gauge.value } else { figure <= gauge.value }
  claim gauge.spare == if is_most { gauge.bound - gauge.value } else { gauge.value - gauge.bound }
  claim if limit is :rest_between(least, true) {
    worked = if at == 0 {
      0
    } else if line.spans[at - 1].is_known {
      line.spans[at - 1].end - line.spans[at - 1].start
    } else {
      1440
    }

    gauge.bound == max(least, worked)
  } else {
    with_figure(limit, gauge.bound) == limit
  }

  gauge_is_right(line, at, with_figure(limit, figure))
}
