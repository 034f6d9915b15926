// What a cell says about a duty.
import ./clock { Minutes }
import ./filling { fills_in, is_no_worse, lies_within }
import ./harmless {
  harm_is_certain, is_harmless, is_same_duty, is_worse, margin_is_safe, next_is_no_sooner,
}
import ./limits { Limit, Reading, Verdict, gauge_is_right, is_duty, keeps }
import ./margin { DelayKind, all_absorb, can_be_late, is_before_blank, is_late, margin }
import ./schedule { Duty }
import ./timeline { Span, Timeline }

part proofs/outlook

// What a growing delay runs into first. A limit is reached at a duty, or in an unknown stretch that
// may hide one.
pub type Stop = limit(limit: Limit, span: Span) | next_duty | blank_day | whole_day

// The duty can absorb this whatever the blank days hold. If it isn't certain, it may absorb more.
pub data Slack { minutes: Minutes, stop: Stop, is_certain: Bool = true }

// `hope` is the slack that the duty would have if all the unknown time was rest.
pub type Outlook =
  | breach(Reading)
  | unknown(reading: Reading, hope: Slack)
  | within(slack: Slack, hope: Slack)

// What a figure says, for one duty or for a whole flight. These are written −, ≤, and + or ≥.
pub type Gist = breach(Reading) | unknown(hope: Slack) | within(Slack)

pub fn Outlook.gist(self) -> Gist {
  match self {
    :breach(reading) => :breach(reading)
    :unknown(_, hope) => :unknown(hope)
    :within(slack, _) => :within(slack)
  }
}

pub fn Outlook.verdict(self) -> Verdict {
  match self {
    :breach(_) => :breach
    :unknown(_, _) => :unknown
    :within(_, _) => :within
  }
}

pub fn position(line: Timeline, duty: Duty) -> Size {
  claim is_duty(line, result) and line.spans[result] == duty.span()

  line.spans.find(duty.span()) else panic("every duty is on its own timeline")
}

pub fn readings(line: Timeline, duty: Duty, limits: [Limit]) -> List<Reading> {
  at = position(line, duty)
  limits.map(limit => limit.reading(line, at))
}

// The reading that's furthest over its limit, if any is.
pub fn worst_breach(readings: [Reading]) -> Reading? {
  readings.filter(reading => reading.verdict() is :breach).min_by(reading => reading.best.spare)
}

// One more minute than the slack does what its stop says, if there's room for it at all. Where the
// slack isn't certain, it's enough that the limit is then in doubt.
pub spec fn is_stopped(
  line: Timeline,
  at: Size,
  kind: DelayKind,
  limits: [Limit],
  slack: Slack,
) -> Bool {
  require at < line.spans.size

  release = line.spans[at].end + slack.minutes
  match slack.stop {
    :limit(limit, span) => limits.has(limit) and any later in at..line.spans.size {
      line.spans[later] == span and every late: Timeline {
        if is_late(late.spans, line.spans, at, slack.minutes + 1, kind) {
          if slack.is_certain {
            is_worse(line, late, later, limit)
          } else {
            limit.gauge(late, later).spare < 0
          }
        }
      }
    }
    :next_duty => any next in line.spans { next.is_known and next.start == release }
    :blank_day => any next in line.spans { not next.is_known and next.start == release }
    :whole_day => release - line.spans[at].start == 1439
  }
}

// On this line, no delay up to the slack does any harm. If it's certain, one more minute does.
pub spec fn is_true_on(
  line: Timeline,
  duty: Duty,
  kind: DelayKind,
  limits: [Limit],
  slack: Slack,
) -> Bool {
  every at, span in line.spans {
    if span == duty.span() {
      (not slack.is_certain or is_stopped(line, at, kind, limits, slack))
        and every delay in 0..=slack.minutes { is_harmless(line, at, delay, kind, limits) }
    }
  }
}

// A delay on the ground is said to be stopped by flying in unknown time, though every window that
// ends there holds the whole duty.
spec fn blames_flying(duty: Span, kind: DelayKind, stop: Stop) -> Bool {
  :limit(:total(:flying, days, _), blank) = stop else return false
  kind is :ground
    and not blank.is_known
    and every end in blank.start..=blank.end { end - days * 1440 <= duty.start }
}

pub fn outlook(line: Timeline, duty: Duty, kind: DelayKind, limits: [Limit]) -> Outlook {
  claim (result is :within(_, _))
    == every limit in limits { keeps(line.spans, position(line, duty), limit) }

  claim (result is :breach(_)) == any limit in limits {
    limit.reading(line, position(line, duty)).verdict() is :breach
  }

  // The figure in the cell is true whatever the blank days before the last duty hold.
  claim if result is :within(slack, _) {
    every real: Timeline {
      if fills_in(real.spans, line.planned().spans) { is_true_on(real, duty, kind, limits, slack) }
    }
  }

  // Even a lower bound goes right up to something that the blank days put in doubt.
  claim if result is :within(slack, _) {
    is_stopped(line.planned(), position(line.planned(), duty), kind, limits, slack)
  }

  claim if result is :within(slack, _) { not blames_flying(duty.span(), kind, slack.stop) }

  // A hope is exact if they're all rest.
  claim if result is :unknown(_, hope) | :within(_, hope) {
    hope.is_certain and is_true_on(line.known(), duty, kind, limits, hope)
  }

  all = readings(line, duty, limits)
  if worst_breach(all) is some(reading) { return :breach(reading) }
  hope = slack(line.known(), duty, kind, limits)
  proof hope_is_true(line, duty, kind, limits, hope)
  if all.first_where(reading => reading.verdict() is not :within) is some(reading) {
    return :unknown(reading, hope)
  }

  planned = line.planned()
  safe = slack(planned, duty, kind, limits)
  is_certain = hope.minutes == safe.minutes and not rests_on_blank(planned, duty, hope.stop)
  shown = if is_certain { hope } else { Slack { ..safe, is_certain: false } }
  proof figure_is_true(line, duty, kind, limits, hope, safe, shown)
  :within(shown, hope)
}

// Whether a delay is stopped by a later duty's need of a rest that a blank day may not have given.
fn rests_on_blank(line: Timeline, duty: Duty, stop: Stop) -> Bool {
  :limit(limit, span) = stop else return false
  not limit.is_ceiling() and span != duty.span() and is_before_blank(line, position(line, duty))
}

// What the search for a margin gives, said of a Slack.
spec fn is_found(line: Timeline, at: Size, kind: DelayKind, limits: [Limit], slack: Slack) -> Bool {
  require is_duty(line, at)

  slack.is_certain
    and all_absorb(line, at, slack.minutes, kind, limits, line.spans.size)
    and is_stopped(line, at, kind, limits, Slack {
      ..slack,
      is_certain: every span in line.spans { span.is_known },
    })
    and (slack.stop is not :limit(_, _) or can_be_late(line.spans, at, slack.minutes + 1))
}

fn slack(line: Timeline, duty: Duty, kind: DelayKind, limits: [Limit]) -> Slack {
  claim is_found(line, position(line, duty), kind, limits, result)
  claim not blames_flying(duty.span(), kind, result.stop)

  at = position(line, duty)
  found = margin(line, at, kind, limits)
  stop: Stop = if found.first is some(check) {
    :limit(check.limit, line.spans[check.at])
  } else {
    end_of_room(line, at, found.minutes)
  }

  Slack { minutes: found.minutes, stop }
}

fn end_of_room(line: Timeline, at: Size, room: Minutes) -> Stop {
  next = line.spans.get(at + 1) else return :whole_day
  if line.spans[at].end + room < next.start { return :whole_day }
  if next.is_known { :next_duty } else { :blank_day }
}
