part of harmless

pub proof fn next_is_no_sooner(inner: Timeline, at: Size, outer: Timeline, outer_at: Size) {
  require is_same_duty(inner, at, outer, outer_at) and lies_within(inner.spans, outer.spans)
  claim if at + 1 < inner.spans.size {
    outer_at + 1 < outer.spans.size and outer.spans[outer_at + 1].start <= inner.spans[at + 1].start
  }
}

// A line before and after one delay.
spec data Change { before: Timeline, after: Timeline, at: Size, delay: Minutes, kind: DelayKind }

spec fn is_delay(change: Change) -> Bool {
  is_duty(change.before, change.at)
    and is_late(change.after.spans, change.before.spans, change.at, change.delay, change.kind)
}

// The same delay to the same duty, on a line and on a fuller one.
spec fn are_nested(inner: Change, outer: Change) -> Bool {
  is_delay(inner)
    and is_delay(outer)
    and inner.delay == outer.delay
    and inner.kind == outer.kind
    and is_same_duty(inner.before, inner.at, outer.before, outer.at)
    and lies_within(inner.before.spans, outer.before.spans)
}

proof fn stays_within(inner: Change, outer: Change) {
  require are_nested(inner, outer)
  claim inner.after.spans[inner.at] == outer.after.spans[outer.at]
  claim lies_within(inner.after.spans, outer.after.spans)
}

// A delay adds as much to a later duty's total on both lines. It takes as much from its long rest,
// too, if the rest after the delayed duty ends at the same minute on both.
proof fn harm_carries_out(
  inner: Change,
  later: Size,
  outer: Change,
  outer_later: Size,
  limit: Limit,
) {
  require are_nested(inner, outer) and inner.at < later and outer.at < outer_later
  require is_same_duty(inner.before, later, outer.before, outer_later)
  require limit.is_ceiling() or inner.before.spans[inner.at + 1] == outer.before.spans[outer.at + 1]
  require is_worse(inner.before, inner.after, later, limit)
  claim is_worse(outer.before, outer.after, outer_later, limit)

  stays_within(inner, outer)
  match limit {
    :total(work, days, _) => {
      is_no_worse(inner.after, later, outer.after, outer_later, limit)
      window = days_up_to(inner.before.spans[later].peak(work), days)
      sum_with(
        inner.before.spans,
        inner.at,
        inner.after.spans[inner.at],
        span => span.inside(work, window.from, window.to),
      )
      sum_with(
        outer.before.spans,
        outer.at,
        outer.after.spans[outer.at],
        span => span.inside(work, window.from, window.to),
      )
    }
    :long_rest(days, _) => {
      is_no_worse(inner.after, later, outer.after, outer_later, limit)
      rest = longest_rest(inner.before, days_up_to(inner.before.spans[later].end, days))
      prove not is_rest(inner.after.spans, rest.from, rest.to)
      prove inner.before.spans[inner.at].end <= rest.from
        and rest.to <= inner.before.spans[inner.at + 1].start
      prove is_rest(outer.before.spans, rest.from, rest.to)
    }
    :rest_between(_, _) => prove later == inner.at + 1 and outer_later == outer.at + 1
    else => {}
  }
}

proof fn limit_is_safe(
  line: Timeline,
  at: Size,
  real: Timeline,
  late: Timeline,
  real_at: Size,
  delay: Minutes,
  kind: DelayKind,
  later: Size,
  limit: Limit,
) {
  require is_same_duty(real, real_at, line, at) and fills_in(real.spans, line.spans)
  require delay <= room(line, at) and is_late(late.spans, real.spans, real_at, delay, kind)
  require real_at <= later and is_duty(real, later) and limit.gauge(line, at).spare >= 0
  require every check_at in at..line.spans.size {
    absorbs(line, at, delay, kind, Check { at: check_at, limit })
  }

  claim not is_worse(real, late, later, limit)

  inner = Change { before: real, after: late, at: real_at, delay, kind }
  outer = Change { before: line, after: delayed(line, at, delay, kind), at, delay, kind }
  stays_within(inner, outer)
  if delay == 0 { return }
  if later == real_at {
    prove absorbs(line, at, delay, kind, Check { at, limit })
  } else if limit is :total(_, _, _) | :long_rest(_, _) {
    // The later duty is on the line, or hidden in a stretch of it, and that span's check absorbed
    // the delay in one of three ways. It's still within the limit, or its window begins after the
    // delay is over, which needs no step, or it's no further over than it was.
    prove every cover_at in at + 1..line.spans.size {
      if accounts_for(line.spans[cover_at], real.spans[later]) {
        not is_worse(real, late, later, limit)
      }
    } by {
      check = Check { at: cover_at, limit }
      if limit.gauge(outer.after, cover_at).spare >= 0 {
        is_no_worse(late, later, outer.after, cover_at, limit)
      } else if hidden_reach(line, at, check) is none and is_worse(real, late, later, limit) {
        harm_carries_out(inner, later, outer, cover_at, limit)
      }
    }
  }
}
