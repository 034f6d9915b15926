part of outlook

proof fn is_safe_on(
  real: Timeline,
  real_at: Size,
  line: Timeline,
  at: Size,
  kind: DelayKind,
  limits: [Limit],
  minutes: Minutes,
) {
  require is_same_duty(real, real_at, line, at) and fills_in(real.spans, line.spans)
  require every limit in limits { limit.gauge(line, at).spare >= 0 }
  require all_absorb(line, at, minutes, kind, limits, line.spans.size)
  claim every delay in 0..=minutes { is_harmless(real, real_at, delay, kind, limits) } by {
    margin_is_safe(line, at, real, real_at, delay, kind, limits)
  }
}

proof fn hope_is_true(line: Timeline, duty: Duty, kind: DelayKind, limits: [Limit], hope: Slack) {
  spec known = line.known()
  spec at = position(known, duty)

  require is_found(known, at, kind, limits, hope)
  require every limit in limits {
    limit.reading(line, position(line, duty)).verdict() is not :breach
  }

  claim is_true_on(known, duty, kind, limits, hope)

  prove every limit in limits { limit.gauge(known, at).spare >= 0 } by {
    is_no_worse(known, at, line, position(line, duty), limit)
  }

  is_safe_on(known, at, known, at, kind, limits, hope.minutes)
}

// `known` has just the duties of `planned`.
spec fn is_known_part(known: Timeline, planned: Timeline) -> Bool {
  is_part = every span in known.spans { span.is_known and planned.spans.has(span) }
  is_part and every span in planned.spans {
    if span.is_known { known.spans.has(span) }
  }
}

proof fn is_stopped_on(
  real: Timeline,
  real_at: Size,
  planned: Timeline,
  at: Size,
  known: Timeline,
  known_at: Size,
  kind: DelayKind,
  limits: [Limit],
  hope: Slack,
) {
  require is_same_duty(planned, at, real, real_at) and is_same_duty(planned, at, known, known_at)
  require fills_in(real.spans, planned.spans) and is_known_part(known, planned)
  require every limit in limits { limit.gauge(planned, at).spare >= 0 }
  require hope.is_certain and is_stopped(known, known_at, kind, limits, hope)
  require if hope.stop is :limit(limit, span) {
    limit.is_ceiling() or span == planned.spans[at] or not is_before_blank(planned, at)
  }

  claim is_stopped(real, real_at, kind, limits, hope)

  prove every span in known.spans { real.spans.has(span) }
  prove lies_within(known.spans, real.spans)

  if hope.stop is :limit(limit, span) {
    later = known.spans.find(span) else return
    real_later = real.spans.find(span) else return
    prove known_at <= later and real_at <= real_later
    is_no_worse(real, real_at, planned, at, limit)
    if known_at < later and not limit.is_ceiling() {
      prove at + 1 < planned.spans.size and planned.spans[at + 1].is_known
      next_is_no_sooner(known, known_at, real, real_at)
      next_is_no_sooner(real, real_at, planned, at)
      prove known.spans[known_at + 1] == planned.spans[at + 1]
      prove real.spans[real_at + 1] == planned.spans[at + 1]
    }

    prove every late: Timeline {
      if is_late(late.spans, real.spans, real_at, hope.minutes + 1, kind) {
        is_worse(real, late, real_later, limit)
      }
    } by {
      harm_is_certain(
        known,
        known_at,
        later,
        real,
        late,
        real_at,
        real_later,
        hope.minutes + 1,
        kind,
        limit,
      )
    }
  }
}

proof fn figure_is_true(
  line: Timeline,
  duty: Duty,
  kind: DelayKind,
  limits: [Limit],
  hope: Slack,
  safe: Slack,
  shown: Slack,
) {
  spec known = line.known()
  spec planned = line.planned()
  spec at = position(planned, duty)
  spec known_at = position(known, duty)

  require is_found(known, known_at, kind, limits, hope)
    and is_found(planned, at, kind, limits, safe)
  require every limit in limits { keeps(line.spans, position(line, duty), limit) }
  require shown == Slack { ..safe, is_certain: false }
    or (shown == hope
      and hope.minutes == safe.minutes
      and not rests_on_blank(planned, duty, hope.stop))

  claim is_stopped(planned, at, kind, limits, shown)
  claim every real: Timeline {
    if fills_in(real.spans, planned.spans) { is_true_on(real, duty, kind, limits, shown) }
  }

  prove position(line, duty) == at and lies_within(planned.spans, line.spans)
  prove every limit in limits { limit.gauge(planned, at).spare >= 0 } by {
    gauge_is_right(line, at, limit)
    is_no_worse(planned, at, line, at, limit)
  }

  prove is_known_part(known, planned)
  if shown.is_certain {
    is_stopped_on(planned, at, planned, at, known, known_at, kind, limits, hope)
  }

  prove every real: Timeline {
    every real_at, span in real.spans {
      if fills_in(real.spans, planned.spans) and span == duty.span() {
        (not shown.is_certain or is_stopped(real, real_at, kind, limits, shown))
          and every delay in 0..=shown.minutes { is_harmless(real, real_at, delay, kind, limits) }
      }
    }
  } by {
    is_safe_on(real, real_at, planned, at, kind, limits, safe.minutes)
    if shown.is_certain {
      is_stopped_on(real, real_at, planned, at, known, known_at, kind, limits, hope)
    }
  }
}
