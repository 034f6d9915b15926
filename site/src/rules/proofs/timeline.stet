part of timeline

// A window can't hold more work than it has minutes.
pub proof fn fits_in_window(spans: [Span], work: Work, from: Minute, to: Minute) {
  require is_in_order(spans)
  claim 0 <= work_in(spans, work, from, to) <= max(0, to - from)

  if spans.last() is some(last) {
    earlier = spans[..spans.size - 1]
    until = min(to, last.start)
    fits_in_window(earlier, work, from, until)
  }
}

proof fn counts_each_minute(spans: [Span], from: Minute, to: Minute) {
  require is_in_order(spans)
  decreases to
  claim work_in(spans, :duty, from, to)
    == range_list(from, to).count(minute => is_busy(spans, minute))

  if from < to { counts_each_minute(spans, from, to - 1) }
}

// Cutting a window in two loses nothing.
proof fn splits(spans: [Span], work: Work, from: Minute, cut: Minute, to: Minute) {
  claim work_in(spans, work, from, to)
    <= work_in(spans, work, from, cut) + work_in(spans, work, cut, to)

  if spans.size > 0 { splits(spans[..spans.size - 1], work, from, cut, to) }
}

// While a span's work comes in at the front of a window, no more than that can leave at the back.
proof fn rises_to_peak(spans: [Span], at: Size, work: Work, length: Minutes, end: Minute) {
  require is_in_order(spans) and at < spans.size and spans[at].amount(work) <= length

  spec peak = spans[at].peak(work)

  require spans[at].start <= end <= peak

  claim work_in(spans, work, window_start(end, length), end)
    <= work_in(spans, work, window_start(peak, length), peak)

  from = window_start(peak, length)
  splits(spans, work, window_start(end, length), from, end)
  fits_in_window(spans, work, window_start(end, length), from)
}
