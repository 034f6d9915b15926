// What filling in the blank days can do to a verdict. This file has only claims.
import ./clock { Minute, minutes_a_day }
import ./limits { Limit, WindowDays, days_up_to, keeps }
import ./rest { is_rest, longest_rest }
import ./schedule { Entry, Schedule, has_day, has_no_clash, is_in_doubt }
import ./timeline {
  Span, Timeline, Work, fits_in_window, is_in_order, is_unknown, peak_is_highest, work_in,
}

part proofs/filling

// A span on a line accounts for itself and, if it's unknown, for anything inside it.
pub spec fn accounts_for(cover: Span, span: Span) -> Bool {
  cover == span or (not cover.is_known and cover.start <= span.start and span.end <= cover.end)
}

pub spec fn lies_within(inner: [Span], outer: [Span]) -> Bool {
  every span in inner {
    any cover in outer { accounts_for(cover, span) }
  }
}

// `real` is something that may have happened. It has all of the line's duties, and whatever else it
// has lies in the line's unknown time. Some of that may be unknown still.
pub spec fn fills_in(real: [Span], line: [Span]) -> Bool {
  lies_within(real, line) and every span in line {
    if span.is_known { real.has(span) }
  }
}

// `real` has anything at all on the days that are blank in `entered`, and is the same on the
// others.
pub spec fn is_typed_into(real: [Entry], entered: [Entry]) -> Bool {
  every entry: Entry {
    if has_day(entered, entry.day()) { real.has(entry) == entered.has(entry) }
  }
}

// Whatever the planner can type on the blank days lies in time that was unknown, and was never
// counted as rest. So what's proved about filling in a line holds for all that she could type.
pub proof fn typing_fills_in(entered: Schedule, real: Schedule) {
  require entered.timeline() returns _ and real.timeline() returns _
  require is_typed_into(real.entries, entered.entries)
  claim fills_in(real.timeline().spans, entered.timeline().spans)

  spans = entered.timeline().spans
  prove every span in real.timeline().spans {
    any cover in spans { accounts_for(cover, span) }
  } by {
    if not span.is_known or not spans.has(span) { was_unknown(entered, real, span) }
  }
}

// A rest has to match the duty before it, and that's a duty which `recorded` doesn't have. A short
// one can take over the breach that a long duty's successor seemed to have.
pub spec fn follows_hidden_duty(real: [Span], at: Size, recorded: [Span], limit: Limit) -> Bool {
  require at < real.size

  limit is :rest_between(_, true)
    and at > 0
    and real[at - 1].is_known
    and not recorded.has(real[at - 1])
}

// Whatever the unknown time holds, a duty's true figure is between the two that are shown. So
// "within" stays true, and so does a breach.
pub proof fn truth_is_between(
  line: Timeline,
  at: Size,
  real: Timeline,
  real_at: Size,
  limit: Limit,
) {
  require fills_in(real.spans, line.spans) and at < line.spans.size and real_at < real.spans.size
  require line.spans[at].is_known and real.spans[real_at] == line.spans[at]

  spec reading = limit.reading(line, at)
  spec truth = limit.gauge(real, real_at).spare

  claim reading.worst.spare <= truth
  claim if reading.verdict() is :within { keeps(real.spans, real_at, limit) }
  claim if not follows_hidden_duty(real.spans, real_at, line.spans, limit) {
    truth <= reading.best.spare
      and (reading.verdict() is not :breach or not keeps(real.spans, real_at, limit))
  }

  is_no_worse(real, real_at, line, at, limit)
  known = line.known()
  prove lies_within(known.spans, real.spans)
  prove every known_at, span in known.spans {
    if span == line.spans[at] and not follows_hidden_duty(real.spans, real_at, line.spans, limit) {
      truth <= limit.gauge(known, known_at).spare
    }
  }
}
