// Short ways to write timelines in tests. Hours count from midnight on a day 0 that's in 2027.
import ./clock { Minute }
import ./schedule { Duty, Entry }
import ./timeline { Span, Timeline }

pub const day_zero = 20_878

pub fn hour(hours: Int) -> Minute { day_zero * 1440 + hours * 60 }

pub fn duty(from: Int, to: Int, flying: Int = 0) -> Span {
  Span { start: hour(from), end: hour(to), flying: flying * 60, is_known: true }
}

pub fn unknown(from: Int, to: Int) -> Span { Span.unknown(hour(from), hour(to)) }

// What's unknown when this day is blank and the next is off, which is until 23:58 on the second.
pub fn blank_then_off(day: Int) -> Span { Span.unknown(hour(24 * day), hour(24 * day + 48) - 2) }

pub fn line_of(spans: [Span]) -> Timeline {
  var line = Timeline()
  for span in spans { line.add(span) }
  line
}

pub fn duty_between(from: Int, to: Int) -> Duty {
  Duty { report: hour(from), release: hour(to), flying: 0 }
}

pub fn works(from: Int, to: Int) -> Entry { :duty(duty_between(from, to)) }

pub fn off(day: Int) -> Entry { :off(day_zero + day) }
