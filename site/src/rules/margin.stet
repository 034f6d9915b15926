// How much delay a duty can absorb, and which limit it would reach first.
import ./clock { Minute, Minutes, end_of_time, minutes_a_day }
import ./limits { Limit, days_up_to, is_duty }
import ./rest { is_rest, longest_rest }
import ./timeline { Span, Timeline, peak_is_highest }

part proofs/margin

// Any delay makes the release later. One in the air, such as holding, adds to the flying too.
pub type DelayKind = ground | air

pub fn DelayKind.flying(self, delay: Minutes) -> Minutes {
  if self is :air { delay } else { 0 }
}

// Released this late, a duty would last under a day, and be over before anything else begins.
pub spec fn can_be_late(spans: [Span], at: Size, delay: Int) -> Bool {
  require at < spans.size

  release = spans[at].end + delay
  release - spans[at].start < 1440
    and release <= end_of_time
    and every later in at + 1..spans.size { release <= spans[later].start }
}

// One duty is released later, and flies for longer if the delay is in the air. Nothing else moves.
pub spec fn is_late(after: [Span], before: [Span], at: Size, delay: Int, kind: DelayKind) -> Bool {
  at < before.size
    and after.size == before.size
    and after == before.with_item_at(at, after[at])
    and after[at].is_known
    and after[at].start == before[at].start
    and after[at].end == before[at].end + delay
    and after[at].flying
      == before[at].flying + match kind {
        :ground => 0
        :air => delay
      }
}

// The most that a duty can grow before it meets the next span, or lasts a whole day.
pub fn room(line: Timeline, at: Size) -> Minutes {
  require is_duty(line, at)
  claim can_be_late(line.spans, at, result) and not can_be_late(line.spans, at, result + 1)

  duty = line.spans[at]
  next_start = line.spans.get(at + 1)?.start else end_of_time
  max(0, min(next_start, duty.start + minutes_a_day - 1) - duty.end)
}

pub fn delayed(line: Timeline, at: Size, delay: Minutes, kind: DelayKind) -> Timeline {
  require is_duty(line, at) and delay <= room(line, at)
  claim is_late(result.spans, line.spans, at, delay, kind)

  duty = line.spans[at]
  line.with_span(at, Span {
    ..duty,
    end: duty.end + delay,
    flying: duty.flying + kind.flying(delay),
  })
}

// One limit, as it applies to the span at one position on the line. If that's an unknown stretch,
// it stands for any duty that may be hidden there.
pub data Check { at: Size, limit: Limit }

// A check is harmed if it fails afterward, and by more than it may have failed by before. So a
// breach that has nothing to do with a delay doesn't count against it.
pub fn is_harmed(spare_before: Int, spare_after: Int) -> Bool {
  claim result == (spare_after < 0 and spare_after < spare_before)

  spare_after < min(0, spare_before)
}

// The rest after this duty ends somewhere in an unknown stretch, so nobody knows how long it is.
pub fn is_before_blank(line: Timeline, at: Size) -> Bool {
  line.spans.get(at + 1) is some(next) and not next.is_known
}

// A delay can harm these checks and yet leave their worst case as it was, since that has the wrong
// window for a hidden duty, and the wrong length for a rest that runs into a blank day. This gives
// the earliest minute that such a check could count, and none for any other check.
pub fn hidden_reach(line: Timeline, at: Size, check: Check) -> Minute? {
  require check.at < line.spans.size

  span = line.spans[check.at]
  match check.limit {
    :total(_, days, _) if not span.is_known => days_up_to(span.start, days).from
    :long_rest(days, _) if not span.is_known or (at < check.at and is_before_blank(line, at)) =>
      days_up_to(span.start, days).from
    else => none
  }
}

// A ground delay adds no flying to a window that holds the whole duty. Every window that ends in an
// unknown stretch does, if the last one does.
pub fn adds_no_flying(line: Timeline, at: Size, kind: DelayKind, check: Check) -> Bool {
  require at <= check.at < line.spans.size

  span = line.spans[check.at]
  :total(:flying, days, _) = check.limit else return false
  kind is :ground and not span.is_known and days_up_to(span.end, days).from <= line.spans[at].start
}

// Whether a check is unharmed by a delay, whatever the line's unknown stretches hold.
pub fn absorbs(line: Timeline, at: Size, delay: Minutes, kind: DelayKind, check: Check) -> Bool {
  require is_duty(line, at) and at <= check.at < line.spans.size and delay <= room(line, at)

  if adds_no_flying(line, at, kind, check) { return true }
  after = check.limit.gauge(delayed(line, at, delay, kind), check.at)
  if after.spare >= 0 { return true }
  if hidden_reach(line, at, check) is some(from) {
    return delay == 0 or line.spans[at].end + delay <= from
  }

  not is_harmed(check.limit.gauge(line, check.at).spare, after.spare)
}

// `first` is the check that one more minute would harm. It's none if the duty runs out of room
// before any is.
pub data Margin { minutes: Minutes, first: Check? }

pub spec fn all_absorb(
  line: Timeline,
  at: Size,
  delay: Minutes,
  kind: DelayKind,
  limits: [Limit],
  until: Int,
) -> Bool {
  require at <= until <= line.spans.size and is_duty(line, at)

  delay <= room(line, at) and every later in at..until {
    every limit in limits {
      every less in 0..=delay { absorbs(line, at, less, kind, Check { at: later, limit }) }
    }
  }
}

pub spec fn is_tight(
  line: Timeline,
  at: Size,
  kind: DelayKind,
  limits: [Limit],
  margin: Margin,
) -> Bool {
  require is_duty(line, at)

  check = margin.first else return margin.minutes == room(line, at)
  at <= check.at < line.spans.size
    and limits.has(check.limit)
    and margin.minutes < room(line, at)
    and not absorbs(line, at, margin.minutes + 1, kind, check)
}

pub fn margin(line: Timeline, at: Size, kind: DelayKind, limits: [Limit]) -> Margin {
  require is_duty(line, at)

  // No delay up to the margin harms this duty or any later one, and one more minute does.
  claim all_absorb(line, at, result.minutes, kind, limits, line.spans.size)
  claim is_tight(line, at, kind, limits, result)

  var found = Margin { minutes: room(line, at), first: none }
  for later in at..line.spans.size {
    // Each check can only shorten the margin, so those before it still hold.
    invariant all_absorb(line, at, found.minutes, kind, limits, later)

    for limit in limits {
      check = Check { at: later, limit }
      minutes = most_absorbed(line, at, kind, check, found.minutes)
      if minutes < found.minutes { found = Margin { minutes, first: check } }
    }
  }

  found
}

// The longest delay, up to `ceiling`, that one check absorbs. Most checks absorb all of it, and the
// rest are searched by halves.
fn most_absorbed(
  line: Timeline,
  at: Size,
  kind: DelayKind,
  check: Check,
  ceiling: Minutes,
) -> Minutes {
  proved require is_duty(line, at) and at <= check.at < line.spans.size
  proved require ceiling <= room(line, at)
  claim result <= ceiling
  claim every less in 0..=result { absorbs(line, at, less, kind, check) }
  claim result == ceiling or not absorbs(line, at, result + 1, kind, check)

  var fits: Minutes = if absorbs(line, at, ceiling, kind, check) { ceiling } else { 0 }
  var too_much = ceiling
  while fits + 1 < too_much {
    invariant fits < too_much <= ceiling or fits == too_much == ceiling
    invariant absorbs(line, at, fits, kind, check)
    invariant fits == ceiling or not absorbs(line, at, too_much, kind, check)

    middle = (fits + too_much) / 2
    if absorbs(line, at, middle, kind, check) { fits = middle } else { too_much = middle }
  }

  prove every less in 0..=fits { absorbs(line, at, less, kind, check) } by {
    more_delay_never_helps(line, at, less, fits, kind, check)
  }

  fits
}
