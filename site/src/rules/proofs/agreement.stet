part of agreement

// A schedule's duties are in order, and only the delayed one differs.
proof fn duties_line_up(
  after: Schedule,
  before: Schedule,
  duty: Duty,
  minutes: Minutes,
  kind: DelayKind,
) {
  require is_delayed(after.entries, before.entries, duty, minutes, kind)

  spec was = before.duties()
  spec now = after.duties()

  claim have_same_reports(was, now) and was.has(duty)
  claim every at, own in was { (own != now[at]) == (own == duty and minutes > 0) }
  claim every later in 0..was.size {
    every earlier in 0..later { was[earlier].report < was[later].report }
  }

  each_duty_lines_up(after.entries, before.entries, duty, minutes)
  duties_are_in_order(before.entries)
}

spec fn duties_of(entries: [Entry]) -> [Duty] { entries.filter_map(entry => entry.as_duty()) }

proof fn each_duty_lines_up(after: [Entry], before: [Entry], duty: Duty, minutes: Minutes) {
  require after.size == before.size and every at, entry in before {
    if entry != :duty(duty) {
      after[at] == entry
    } else {
      after[at] is :duty(late) and late.report == duty.report and (late != duty) == (minutes > 0)
    }
  }

  claim have_same_reports(duties_of(before), duties_of(after))
  claim every at, own in duties_of(before) {
    (own != duties_of(after)[at]) == (own == duty and minutes > 0)
  }

  if before.size > 0 {
    each_duty_lines_up(after[..after.size - 1], before[..before.size - 1], duty, minutes)
  }
}

proof fn duties_are_in_order(entries: [Entry]) {
  require is_in_sequence(entries)

  spec duties = duties_of(entries)

  claim every later in 0..duties.size {
    every earlier in 0..later { duties[earlier].report < duties[later].report }
  }

  every_pair_is_in_order(entries)
  if entries.size > 0 { duties_are_in_order(entries[..entries.size - 1]) }
}

// `line` has the duties of `before`, and `late` is that line with the delay.
proof fn has_the_same_duties(
  after: Schedule,
  before: Schedule,
  duty: Duty,
  minutes: Minutes,
  kind: DelayKind,
  line: Timeline,
  at: Size,
  late: Timeline,
) {
  require before.timeline() returns _ and after.timeline() returns _
  require is_delayed(after.entries, before.entries, duty, minutes, kind)
  require is_late(late.spans, line.spans, at, minutes, kind) and line.spans[at] == duty.span()
  require every span: Span {
    if span.is_known { line.spans.has(span) == before.timeline().spans.has(span) }
  }

  claim every span in late.spans {
    if span.is_known { after.timeline().spans.has(span) }
  }

  claim every span in after.timeline().spans {
    if span.is_known { late.spans.has(span) }
  }

  prove every place, entry in before.entries {
    if entry is :duty(_) {
      after.entries[place] is :duty(now)
        and late.spans.has(now.span())
        and after.timeline().spans.has(now.span())
    }
  } by {
    prove entry is :duty(own) and line.spans.has(own.span())
  }

  prove every place, span in line.spans {
    if span.is_known { after.timeline().spans.has(late.spans[place]) }
  }
}

proof fn known_parts_match(line: Timeline, duties: Timeline) {
  require every span in duties.spans { span.is_known and line.spans.has(span) }
  require every span in line.spans {
    if span.is_known { duties.spans.has(span) }
  }

  claim fills_in(line.known().spans, duties.spans) and fills_in(duties.spans, line.known().spans)
}

proof fn delay_adds_no_doubt(
  after: [Entry],
  before: [Entry],
  duty: Duty,
  minutes: Minutes,
  kind: DelayKind,
  minute: Minute,
) {
  require is_delayed(after, before, duty, minutes, kind) and is_in_doubt(after, minute)
  claim is_in_doubt(before, minute)
}

proof fn blank_was_there(
  after: Schedule,
  before: Schedule,
  duty: Duty,
  minutes: Minutes,
  kind: DelayKind,
  blank: Span,
) {
  require before.timeline() returns _ and after.timeline() returns _
  require is_delayed(after.entries, before.entries, duty, minutes, kind)
  require after.timeline().spans.has(blank) and not blank.is_known
  claim any cover in before.timeline().spans { not cover.is_known and accounts_for(cover, blank) }

  spans = before.timeline().spans
  prove every minute in blank.start..blank.end { is_unknown(spans, minute) } by {
    delay_adds_no_doubt(after.entries, before.entries, duty, minutes, kind, minute)
  }
}

// The days that aren't planned yet come after every window.
proof fn later_blanks_dont_count(line: Timeline, at: Size, limit: Limit) {
  require is_duty(line, at)

  spec planned = line.planned()

  claim at < planned.spans.size and limit.gauge(planned, at).spare == limit.gauge(line, at).spare

  prove line.spans == planned.spans + line.spans[planned.spans.size..]
}

proof fn harmless_is_not_worse(
  line: Timeline,
  shown: Timeline,
  late: Timeline,
  at: Size,
  minutes: Minutes,
  kind: DelayKind,
  limits: [Limit],
  report: Int,
  limit: Limit,
) {
  require is_duty(line, at) and is_harmless(line, at, minutes, kind, limits) and limits.has(limit)
  require is_late(late.spans, line.spans, at, minutes, kind) and fills_in(shown.spans, late.spans)
  require line.spans[at].start <= report
  claim not is_worse_on(line, shown, report, limit)

  prove every was, old_span in line.spans {
    every now, span in shown.spans {
      if old_span.is_known and old_span.start == report and span.is_known and span.start == report {
        limit.gauge(shown, now).spare >= min(0, limit.gauge(line, was).spare)
      }
    }
  } by {
    is_no_worse(shown, now, late, was, limit)
  }
}

proof fn planned_is_late(
  after: Schedule,
  before: Schedule,
  duty: Duty,
  minutes: Minutes,
  kind: DelayKind,
  at: Size,
  late: Timeline,
) {
  require before.timeline() returns _ and after.timeline() returns _

  spec planned = before.timeline().planned()
  spec shown = after.timeline().planned()

  require is_delayed(after.entries, before.entries, duty, minutes, kind)
  require is_late(late.spans, planned.spans, at, minutes, kind) and planned.spans[at] == duty.span()

  claim fills_in(shown.spans, late.spans)

  has_the_same_duties(after, before, duty, minutes, kind, planned, at, late)
  prove every span in shown.spans {
    any cover in late.spans { accounts_for(cover, span) }
  } by {
    if not span.is_known {
      blank_was_there(after, before, duty, minutes, kind, span)
      last = shown.spans[shown.spans.size - 1]
      prove last.is_known and span.start < last.start and late.spans.has(last)
    }
  }
}

proof fn is_unhurt(
  after: Schedule,
  before: Schedule,
  duty: Duty,
  minutes: Minutes,
  kind: DelayKind,
  limits: [Limit],
  report: Int,
  limit: Limit,
) {
  require before.timeline() returns _ and after.timeline() returns _

  spec line = before.timeline()
  spec planned = line.planned()
  spec known = line.known()
  spec at = position(planned, duty)
  spec known_at = position(known, duty)

  require is_delayed(after.entries, before.entries, duty, minutes, kind)
  require is_harmless(planned, at, minutes, kind, limits)
    and is_harmless(known, known_at, minutes, kind, limits)
  require duty.report <= report and limits.has(limit)

  claim not is_hurt(line, after.timeline(), report, limit)

  shown = after.timeline()
  known_late = delayed(known, known_at, minutes, kind)
  has_the_same_duties(after, before, duty, minutes, kind, known, known_at, known_late)
  prove fills_in(shown.known().spans, known_late.spans)
  harmless_is_not_worse(
    known,
    shown.known(),
    known_late,
    known_at,
    minutes,
    kind,
    limits,
    report,
    limit,
  )

  late = delayed(planned, at, minutes, kind)
  planned_is_late(after, before, duty, minutes, kind, at, late)
  harmless_is_not_worse(planned, shown.planned(), late, at, minutes, kind, limits, report, limit)
  worse_when_planned(line, shown, report, limit)
}

proof fn worse_when_planned(before: Timeline, after: Timeline, report: Int, limit: Limit) {
  claim if is_worse_on(before, after, report, limit) {
    is_worse_on(before.planned(), after.planned(), report, limit)
  }

  prove every was, old_span in before.spans {
    every now, span in after.spans {
      if old_span.is_known
          and old_span.start == report
          and span.is_known
          and span.start == report
          and limit.gauge(after, now).spare < min(0, limit.gauge(before, was).spare) {
        is_worse_on(before.planned(), after.planned(), report, limit)
      }
    }
  } by {
    later_blanks_dont_count(before, was, limit)
  }
}
