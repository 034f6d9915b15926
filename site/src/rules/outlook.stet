// What a cell says about a duty.
import ./clock { Minutes }
import ./limits { Limit, Reading, Verdict, is_duty, keeps }
import ./margin { DelayKind, is_before_blank, margin }
import ./schedule { Duty }
import ./timeline { Span, Timeline }

// What a growing delay runs into first. A limit is reached at a duty, or in an unknown stretch that
// may hide one.
pub type Stop = limit(limit: Limit, span: Span) | next_duty | blank_day | whole_day

// The duty can absorb this whatever the blank days hold. If it isn't certain, it may absorb more.
pub data Slack { minutes: Minutes, stop: Stop, is_certain: Bool = true }

pub type Outlook =
  | breach(Reading)
  // `hope` is the slack that the duty would have if all the unknown time was rest.
  | unknown(reading: Reading, hope: Slack)
  | within(Slack)

pub fn Outlook.verdict(self) -> Verdict {
  match self {
    :breach(_) => :breach
    :unknown(_, _) => :unknown
    :within(_) => :within
  }
}

pub fn position(line: Timeline, duty: Duty) -> Size {
  claim is_duty(line, result) and line.spans[result] == duty.span()

  line.spans.find(duty.span()) else panic("every duty is on its own timeline")
}

pub fn readings(line: Timeline, duty: Duty, limits: [Limit]) -> List<Reading> {
  at = position(line, duty)
  limits.map(limit => limit.reading(line, at))
}

// The reading that's furthest over its limit, if any is.
pub fn worst_breach(readings: [Reading]) -> Reading? {
  readings.filter(reading => reading.verdict() is :breach).min_by(reading => reading.best.spare)
}

pub fn outlook(line: Timeline, duty: Duty, kind: DelayKind, limits: [Limit]) -> Outlook {
  claim (result is :within(_))
    == every limit in limits { keeps(line.spans, position(line, duty), limit) }

  all = readings(line, duty, limits)
  if worst_breach(all) is some(reading) { return :breach(reading) }
  hope = slack(line.known(), duty, kind, limits)
  if all.first_where(reading => reading.verdict() is not :within) is some(reading) {
    return :unknown(reading, hope)
  }

  planned = line.planned()
  safe = slack(planned, duty, kind, limits)
  is_certain = hope.minutes == safe.minutes and not rests_on_blank(planned, duty, hope.stop)
  :within(if is_certain { hope } else { Slack { ..safe, is_certain: false } })
}

// Whether a delay is stopped by a later duty's need of a rest that a blank day may not have given.
fn rests_on_blank(line: Timeline, duty: Duty, stop: Stop) -> Bool {
  :limit(limit, span) = stop else return false
  not limit.is_ceiling() and span != duty.span() and is_before_blank(line, position(line, duty))
}

fn slack(line: Timeline, duty: Duty, kind: DelayKind, limits: [Limit]) -> Slack {
  at = position(line, duty)
  found = margin(line, at, kind, limits)
  stop: Stop = if found.first is some(check) {
    :limit(check.limit, line.spans[check.at])
  } else {
    end_of_room(line, at, found.minutes)
  }

  Slack { minutes: found.minutes, stop }
}

fn end_of_room(line: Timeline, at: Size, room: Minutes) -> Stop {
  next = line.spans.get(at + 1) else return :whole_day
  if line.spans[at].end + room < next.start { return :whole_day }
  if next.is_known { :next_duty } else { :blank_day }
}
