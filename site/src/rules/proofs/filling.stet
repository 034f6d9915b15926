part of filling

proof fn holds_no_more(inner: [Span], outer: [Span], work: Work, from: Minute, to: Minute) {
  require is_in_order(inner) and lies_within(inner, outer)
  claim work_in(inner, work, from, to) <= work_in(outer, work, from, to)

  if inner.last() is some(last) {
    earlier = inner[..inner.size - 1]
    cut = min(to, last.start)
    holds_no_more(earlier, outer, work, from, cut)
  }
}

// A duty does no worse against a limit than the span that accounts for it on a fuller line. For the
// rest before it, that span has to be the duty itself.
pub proof fn is_no_worse(inner: Timeline, at: Size, outer: Timeline, outer_at: Size, limit: Limit) {
  require lies_within(inner.spans, outer.spans)
    and at < inner.spans.size
    and outer_at < outer.spans.size

  spec span = inner.spans[at]
  spec cover = outer.spans[outer_at]

  require accounts_for(cover, span) and (cover == span or limit is not :rest_between(_, _))
  require not follows_hidden_duty(outer.spans, outer_at, inner.spans, limit)

  claim limit.gauge(outer, outer_at).spare <= limit.gauge(inner, at).spare

  match limit {
    :total(work, days, _) => {
      window = days_up_to(span.peak(work), days)
      holds_no_more(inner.spans, outer.spans, work, window.from, window.to)
      if cover != span { blank_ends_fullest(outer, outer_at, work, days, window.to) }
    }
    // Any rest on the fuller line is rest on this one too, and is over before the span begins.
    :long_rest(days, _) => {
      rest = longest_rest(outer, days_up_to(cover.end, days))
      prove is_rest(inner.spans, rest.from, rest.to)
      prove rest.length() == 0 or rest.to <= cover.start
    }
    :rest_between(_, _) => if at > 0 {
      previous = inner.spans[at - 1]
      prove any earlier in 0..outer_at { accounts_for(outer.spans[earlier], previous) }
      prove outer_at > 0 and previous.end <= outer.spans[outer_at - 1].end
      prove if inner.spans.has(outer.spans[outer_at - 1]) { previous == outer.spans[outer_at - 1] }
    }
    else => {}
  }
}

proof fn blank_ends_fullest(line: Timeline, at: Size, work: Work, days: WindowDays, end: Minute) {
  require at < line.spans.size and not line.spans[at].is_known
  require line.spans[at].start <= end <= line.spans[at].end

  spec blank = line.spans[at]
  spec last = days_up_to(blank.end, days)

  claim work_in(line.spans, work, days_up_to(end, days).from, end)
    <= work_in(line.spans, work, last.from, last.to)

  if blank.amount(work) <= days * minutes_a_day {
    peak_is_highest(line, at, work, days * minutes_a_day, end)
  } else {
    fits_in_window(line.spans, work, days_up_to(end, days).from, end)
  }
}

proof fn was_unknown(entered: Schedule, real: Schedule, span: Span) {
  require entered.timeline() returns _ and real.timeline() returns _
  require is_typed_into(real.entries, entered.entries) and real.timeline().spans.has(span)

  spec spans = entered.timeline().spans

  require not span.is_known or not spans.has(span)

  claim any cover in spans { not cover.is_known and accounts_for(cover, span) }

  prove every minute in span.start..span.end { is_unknown(spans, minute) } by {
    if span.is_known {
      typed_duty_was_in_doubt(entered, real, minute)
    } else {
      typing_adds_no_doubt(entered.entries, real.entries, minute)
    }
  }
}

proof fn typed_duty_was_in_doubt(entered: Schedule, real: Schedule, minute: Minute) {
  require is_typed_into(real.entries, entered.entries)
  require any entry in real.entries {
    entry is :duty(duty) and duty.report <= minute < duty.release and not entered.entries.has(entry)
  }

  claim is_in_doubt(entered.entries, minute)

  has_no_clash(real)
  prove every entry in entered.entries { real.entries.has(entry) }
}

proof fn typing_adds_no_doubt(entered: [Entry], real: [Entry], minute: Minute) {
  require is_typed_into(real, entered) and is_in_doubt(real, minute)
  claim is_in_doubt(entered, minute)
}
