// What a figure for slack promises, in the planner's terms, and why a margin keeps that promise
// however the blank days are filled in. This file has only claims.
import ./clock { Minutes }
import ./filling { accounts_for, fills_in, is_no_worse, lies_within }
import ./limits { Limit, days_up_to, is_duty }
import ./margin {
  Check, DelayKind, absorbs, all_absorb, can_be_late, delayed, hidden_reach, is_late, room,
}
import ./rest { is_rest, longest_rest }
import ./timeline { Timeline }

part proofs/harmless

// The duty at this position is over a limit afterward, and wasn't before, or not by as much.
pub spec fn is_worse(before: Timeline, after: Timeline, at: Size, limit: Limit) -> Bool {
  at < before.spans.size
    and at < after.spans.size
    and limit.gauge(after, at).spare < 0
    and limit.gauge(after, at).spare < limit.gauge(before, at).spare
}

// There's room for the delay, and neither this duty nor a later one is the worse for it.
pub spec fn is_harmless(
  line: Timeline,
  at: Size,
  delay: Int,
  kind: DelayKind,
  limits: [Limit],
) -> Bool {
  require at < line.spans.size

  can_be_late(line.spans, at, delay) and every late: Timeline {
    every later in at..line.spans.size {
      every limit in limits {
        if is_late(late.spans, line.spans, at, delay, kind) and line.spans[later].is_known {
          not is_worse(line, late, later, limit)
        }
      }
    }
  }
}

// What's absorbed on a line is harmless on anything that may really have happened.
pub proof fn margin_is_safe(
  line: Timeline,
  at: Size,
  real: Timeline,
  real_at: Size,
  delay: Minutes,
  kind: DelayKind,
  limits: [Limit],
) {
  require is_same_duty(real, real_at, line, at) and fills_in(real.spans, line.spans)
  require every limit in limits { limit.gauge(line, at).spare >= 0 }
  require all_absorb(line, at, delay, kind, limits, line.spans.size)
  claim is_harmless(real, real_at, delay, kind, limits)

  prove every late: Timeline {
    every later in real_at..real.spans.size {
      every limit in limits {
        if is_late(late.spans, real.spans, real_at, delay, kind) and real.spans[later].is_known {
          not is_worse(real, late, later, limit)
        }
      }
    }
  } by {
    limit_is_safe(line, at, real, late, real_at, delay, kind, later, limit)
  }
}

// Harm that a delay does with the blank days as rest is done whatever they hold, unless it's to a
// rest that one of them may cut short.
pub proof fn harm_is_certain(
  known: Timeline,
  at: Size,
  later: Size,
  real: Timeline,
  late: Timeline,
  real_at: Size,
  real_later: Size,
  delay: Minutes,
  kind: DelayKind,
  limit: Limit,
) {
  require is_same_duty(known, at, real, real_at)
    and is_same_duty(known, later, real, real_later)
    and at <= later
  require lies_within(known.spans, real.spans)
    and is_late(late.spans, real.spans, real_at, delay, kind)
  require limit.gauge(real, real_at).spare >= 0
  require at == later or limit.is_ceiling() or known.spans[at + 1] == real.spans[real_at + 1]
  require every known_late: Timeline {
    if is_late(known_late.spans, known.spans, at, delay, kind) {
      is_worse(known, known_late, later, limit)
    }
  }

  claim is_worse(real, late, real_later, limit)

  inner = Change { before: known, after: delayed(known, at, delay, kind), at, delay, kind }
  outer = Change { before: real, after: late, at: real_at, delay, kind }
  if at < later {
    harm_carries_out(inner, later, outer, real_later, limit)
  } else if limit is not :rest_between(_, _) {
    is_no_worse(inner.after, at, late, real_at, limit)
  }
}

pub spec fn is_same_duty(one: Timeline, at: Size, other: Timeline, other_at: Size) -> Bool {
  is_duty(one, at) and other_at < other.spans.size and one.spans[at] == other.spans[other_at]
}
