part of margin

// This is why a margin can be found by halves.
proof fn more_delay_never_helps(
  line: Timeline,
  at: Size,
  less: Minutes,
  more: Minutes,
  kind: DelayKind,
  check: Check,
) {
  require is_duty(line, at) and at <= check.at < line.spans.size
  require less <= more <= room(line, at)
  claim check.limit.gauge(delayed(line, at, more, kind), check.at).spare
    <= check.limit.gauge(delayed(line, at, less, kind), check.at).spare

  longer_is_tighter(delayed(line, at, less, kind), delayed(line, at, more, kind), at, check)
}

// The two lines are the same, except that one duty is longer on the second.
spec fn is_longer(short: Timeline, long: Timeline, at: Size) -> Bool {
  is_duty(short, at)
    and is_duty(long, at)
    and long.spans == short.spans.with_item_at(at, long.spans[at])
    and short.spans[at].start == long.spans[at].start
    and short.spans[at].end <= long.spans[at].end
    and short.spans[at].flying <= long.spans[at].flying
}

proof fn longer_is_tighter(short: Timeline, long: Timeline, at: Size, check: Check) {
  require is_longer(short, long, at) and at <= check.at < short.spans.size
  claim check.limit.gauge(long, check.at).spare <= check.limit.gauge(short, check.at).spare

  match check.limit {
    :total(work, days, _) => {
      window = days_up_to(short.spans[check.at].peak(work), days)
      if check.at == at {
        peak_is_highest(long, at, work, days * minutes_a_day, window.to)
      }
    }
    // A rest that's left after the longer duty was there after the shorter one.
    :long_rest(days, _) => {
      rest = longest_rest(long, days_up_to(long.spans[check.at].end, days))
      prove is_rest(short.spans, rest.from, rest.to)
    }
    else => {}
  }
}
