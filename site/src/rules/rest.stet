// Finds rest on a timeline. An unknown stretch is a span like any other, so it's never rest.
import ./clock { Minute, Minutes }
import ./timeline { Span, Timeline }

pub data Stretch { from: Minute, to: Minute } where from <= to

pub fn Stretch.length(self) -> Minutes { @to - @from }

// No span has any of these minutes.
pub spec fn is_rest(spans: [Span], from: Int, to: Int) -> Bool {
  from == to or every span in spans { span.end <= from or to <= span.start }
}

// No rest between these two minutes is longer than `length`.
pub spec fn has_no_rest_over(spans: [Span], from: Int, to: Int, length: Int) -> Bool {
  every rest: Stretch {
    if from <= rest.from and rest.to <= to and is_rest(spans, rest.from, rest.to) {
      rest.length() <= length
    }
  }
}

// The longest unbroken rest in a window. One that crosses the window's edge is cut off there.
pub fn longest_rest(line: Timeline, window: Stretch) -> Stretch {
  claim window.from <= result.from and result.to <= window.to
  claim is_rest(line.spans, result.from, result.to)
  claim has_no_rest_over(line.spans, window.from, window.to, result.length())

  var longest = Stretch { from: window.from, to: window.from }
  var free_from = window.from
  for at, span in line.spans {
    invariant free_from == max(window.from, if at == 0 { 0 } else { line.spans[at - 1].end })
    invariant has_no_rest_over(line.spans, window.from, min(free_from, window.to), longest.length())

    free_until = min(span.start, window.to)
    if free_until - free_from > longest.length() {
      longest = Stretch { from: free_from, to: free_until }
    }

    free_from = max(free_from, span.end)
  }

  if window.to - free_from > longest.length() {
    Stretch { from: free_from, to: window.to }
  } else {
    longest
  }
}
