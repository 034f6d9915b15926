// One person's time, as a line of duties and stretches that nobody knows about. Whatever lies
// between those is rest. This file adds up the work in any window of that line.
import json { Json }
import ./clock { Minute, Minutes, minutes_a_day }

part proofs/timeline

// The two kinds of hours that a limit can count.
pub type Work = duty | flying
pub Work is Json

// A duty of under a day, or else a stretch that's unknown, which counts as spent entirely in the
// air. It has the minutes from `start` up to, but not including, `end`.
pub data Span { start: Minute, end: Minute, flying: Minutes, is_known: Bool }
  where start < end
    and flying <= end - start
    and if is_known { end - start < minutes_a_day } else { flying == end - start }

pub fn Span.unknown(start: Minute, end: Minute) -> Span {
  require start < end

  Span { start, end, flying: end - start, is_known: false }
}

pub fn Span.amount(self, work: Work) -> Minutes {
  if work is :duty { @end - @start } else { @flying }
}

// The minutes of this span's work that count toward a window. A roster doesn't say when in a duty
// the flying is done, so the window gets as much of it as could fit.
pub fn Span.inside(self, work: Work, from: Minute, to: Minute) -> Minutes {
  min(@amount(work), max(0, min(@end, to) - max(@start, from)))
}

// Of the windows that end during this span, the one that ends here holds the most.
pub fn Span.peak(self, work: Work) -> Minute { @start + @amount(work) }

// Where a window of this length starts. The clock begins long before any roster does.
pub fn window_start(end: Minute, length: Minutes) -> Minute { max(0, end - length) }

pub spec fn is_in_order(spans: [Span]) -> Bool {
  every later in 0..spans.size {
    every earlier in 0..later { spans[earlier].end <= spans[later].start }
  }
}

pub spec fn is_busy(spans: [Span], minute: Int) -> Bool {
  any span in spans { span.start <= minute < span.end }
}

pub spec fn is_unknown(spans: [Span], minute: Int) -> Bool {
  any span in spans { not span.is_known and span.start <= minute < span.end }
}

pub spec fn work_in(spans: [Span], work: Work, from: Minute, to: Minute) -> Int {
  spans.sum(span => span.inside(work, from, to))
}

// Nobody is in two places at once, so no minute is counted twice.
pub type Timeline { pub readonly spans: List<Span> = [] }
  claim is_in_order(@spans)

pub fn Timeline.new() -> Timeline { Timeline {} }

pub fn Timeline.end(self) -> Minute { @spans.last()?.end else 0 }

pub fn Timeline.add(edit self, span: Span) {
  require @end() <= span.start
  claim @spans == old @spans + [span]

  @spans.push(span)
}

// Changes a span's end, and keeps it clear of the next one.
pub fn Timeline.with_span(self, at: Size, span: Span) -> Timeline {
  require at < @spans.size and span.start == @spans[at].start
  require at + 1 == @spans.size or span.end <= @spans[at + 1].start
  claim result.spans == @spans.with_item_at(at, span)

  var spans = @spans
  spans[at] = span
  Timeline { spans }
}

// Leaves out the unknown time after the last duty. Those days aren't missing history, but just
// haven't been planned yet.
pub fn Timeline.planned(self) -> Timeline {
  claim result.spans == @spans[..result.spans.size]
  claim every span in @spans[result.spans.size..] { not span.is_known }
  claim result.spans.last()?.is_known else true

  last_duty = @spans.find_last_where(span => span.is_known) else return Timeline()
  Timeline { spans: @spans[..last_duty + 1] }
}

// The same time, on the hope that every unknown stretch was rest.
pub fn Timeline.known(self) -> Timeline {
  claim result.spans == @spans.filter(span => span.is_known)

  Timeline { spans: @spans.filter(span => span.is_known) }
}

// Counts every unknown minute as work. For the least that it could be, ask `known()`.
pub fn Timeline.total(self, work: Work, from: Minute, to: Minute) -> Minutes {
  claim result == work_in(@spans, work, from, to)

  var sum = 0
  for at, span in @spans {
    // The sum can't overflow, since it never exceeds the window's length.
    proof fits_in_window(@spans[..at + 1], work, from, to)
    sum += span.inside(work, from, to)
  }

  sum
}

// A total of duty is just what someone would get by going through the window minute by minute.
pub proof fn totals_are_exact(line: Timeline, from: Minute, to: Minute) {
  claim line.total(:duty, from, to)
    == range_list(from, to).count(minute => is_busy(line.spans, minute))

  counts_each_minute(line.spans, from, to)
}

// However a duty's flying is spread over its minutes, a window is never given less than it had.
pub proof fn flying_is_never_short(span: Span, from: Minute, to: Minute, flown_inside: Minutes) {
  require flown_inside <= span.flying
  require flown_inside <= range_list(from, to).count(minute => is_busy([span], minute))
  claim flown_inside <= span.inside(:flying, from, to)

  counts_each_minute([span], from, to)
}

// Sliding a window to any minute from a span's start up to the next span's finds no more than its
// peak has. So checking one window for each span checks them all.
pub proof fn peak_is_highest(line: Timeline, at: Size, work: Work, length: Minutes, end: Minute) {
  require at < line.spans.size and line.spans[at].amount(work) <= length
  require line.spans[at].start <= end
  require at + 1 == line.spans.size or end <= line.spans[at + 1].start

  spec peak = line.spans[at].peak(work)
  claim work_in(line.spans, work, window_start(end, length), end)
    <= work_in(line.spans, work, window_start(peak, length), peak)

  // After the peak, nothing more comes into the window.
  if end <= peak { rises_to_peak(line.spans, at, work, length, end) }
}
