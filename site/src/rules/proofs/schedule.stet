part of schedule

pub spec fn is_ordered(entries: [Entry]) -> Bool {
  every later in 0..entries.size {
    every earlier in 0..later { entries[earlier].comes_before(entries[later]) }
  }
}

pub proof fn every_pair_is_in_order(entries: [Entry]) {
  require every at in 1..entries.size { entries[at - 1].comes_before(entries[at]) }
  claim is_ordered(entries)

  if entries.size > 0 { every_pair_is_in_order(entries[..entries.size - 1]) }
}

proof fn order_is_ignored(one: [Entry], other: [Entry]) {
  require is_permutation(one, other)
  claim all_go_together(one) == all_go_together(other)
}

// The end of the last day that the first `count` entries have.
spec fn next_midnight(entries: [Entry], count: Int) -> Int {
  require 0 <= count <= entries.size

  if count == 0 { 0 } else { (entries[count - 1].day() + 1) * 1440 }
}

// The line has the right unknown time for the days of the first `count` entries, and after them
// just the rest of a night duty.
spec fn is_laid_out(entries: [Entry], count: Int, line: Timeline) -> Bool {
  require 0 <= count <= entries.size

  until = next_midnight(entries, count)
  is_right = every minute: Minute {
    if minute < until {
      is_unknown(line.spans, minute) == is_in_doubt(entries, minute)
    }
  }

  is_overrun = every minute: Minute {
    if minute >= until {
      (minute < line.end()) == is_on_duty(entries[..count], minute)
    }
  }

  is_closed = every span in line.spans {
    span.is_known or (span.end < until and not is_unknown(line.spans, span.end))
  }

  is_right and is_overrun and is_closed
}

spec fn stretch(from: Int, to: Minute) -> [Span] {
  if 0 <= from < to { [Span.unknown(from, to)] } else { [] }
}

proof fn lays_out_entry(entries: [Entry], at: Size, before: Timeline, after: Timeline) {
  require is_ordered(entries) and at < entries.size and is_laid_out(entries, at, before)

  spec entry = entries[at]
  spec from = next_midnight(entries, at)
  spec gap = if from < entry.day() * 1440 {
    stretch(max(from, before.end()), entry.known_from())
  } else {
    []
  }

  require after.spans == before.spans + gap + if entry is :duty(duty) { [duty.span()] } else { [] }

  claim is_laid_out(entries, at + 1, after)
}

proof fn lays_out_end(entries: [Entry], before: Timeline, after: Timeline) {
  require is_ordered(entries) and is_laid_out(entries, entries.size, before)
  require after.spans
    == before.spans + stretch(max(next_midnight(entries, entries.size), before.end()), end_of_time)

  claim every minute: Minute {
    if minute < end_of_time {
      is_unknown(after.spans, minute) == is_in_doubt(entries, minute)
    }
  }

  claim every span in after.spans { span.is_known or not is_unknown(after.spans, span.end) }
}
